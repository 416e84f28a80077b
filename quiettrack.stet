// Rebuilds train movements from signaling steps, and finds when work sites were free of traffic.
