# Calls to registered workers

A TCP broker that passes live calls to workers by the functions they offer.
