# One signature on each line. Add new ones at the end.
NET-12: Connection refused
DB-7: db.internal:5432: Connection refused
NET-12: No route to host
