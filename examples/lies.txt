1-74 report to all adds 0.4
30 report to A says 146.0
30-31 relay C to D lost
