# Function, percentile and time limit. * stands for each function with no line of its own.
checkout p99 250ms
resize   p99 100ms
*        p99 1s
