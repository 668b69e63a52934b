# What Lies Above the Ore

An HTTP service, on Postgres, that follows which blocks of an open pit must come out before others.
