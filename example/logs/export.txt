RUN export
OSError: No space left on device: /tmp/job-x7k2/out.csv
FAILED in 12.90s
