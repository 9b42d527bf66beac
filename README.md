# Maintenance Notice Board

An HTTP service that stores maintenance notices, and merges each component's into one timeline.
