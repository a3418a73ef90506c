# Comparable Store Sales

An HTTP service on Postgres that compares this year's sales with last year's, using only the stores
and days that can fairly be compared.
