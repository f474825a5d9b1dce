# Remix Credit Trail

An HTTP service on Postgres that traces each moment of a remixed short video to its original creator, and finds exactly what must go when permission is withdrawn.
