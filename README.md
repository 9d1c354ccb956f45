# Scanning the Old Ledgers

An HTTP service that gives archive volumes to scanning clerks, infers missed or repeated pages from their numbering, and splices rescans into place.
