# Leased Workstation Returns

An HTTP service on Postgres that matches a studio's returned workstations and monitors to its expiring lease lines.
