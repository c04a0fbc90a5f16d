# Transfers that arrive in time

A shaping relay that promises finishing times for maintenance transfers on a shared link.
