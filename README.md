# A View for Each Developer

A DNS server over UDP that layers personal and team overrides on shared records.
