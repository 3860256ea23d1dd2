RUN login
ConnectionError: auth.internal:443: Connection refused
FAILED in 0.08s
