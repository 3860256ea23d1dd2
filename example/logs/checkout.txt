RUN checkout
ConnectionError: db.internal:5432: Connection refused
FAILED in 0.41s
