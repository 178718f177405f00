# breakrate
Finds the fastest fixed rate of requests that a line-based worker can sustain.
