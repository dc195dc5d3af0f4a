checkout 1 12ms*4000 90ms*150
checkout 2 20ms*5000 240ms*120 700ms*9
checkout 3 14ms*7000 180ms*200
resize 1 300ms*70000
resize 3 40ms*9000000
search 2 80ms*950 3s*50
