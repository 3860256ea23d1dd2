RUN render
Segmentation fault at 0x7f3a10c4
FAILED in 1.02s
