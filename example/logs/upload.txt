RUN upload
OSError: No space left on device: /tmp/job-q9a1/part.bin
FAILED in 3.15s
