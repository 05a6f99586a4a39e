# Annulling Ranked Matches

An HTTP service that reviews requests to void ranked matches after a server fault.
