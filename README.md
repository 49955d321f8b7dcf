# cadence

An HTTP service that learns when background jobs run, from the pings that they send.
