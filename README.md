# Valve Commissioning Log

An HTTP service on Postgres, in which technicians record readings at a substation's balancing valves, and two of them sign it off.
