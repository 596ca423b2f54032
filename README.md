# records

Keeps nested record folders arranged like the aircraft that they describe.
