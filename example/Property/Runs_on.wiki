A service runs on [[Is single-valued::true|just one]] server.
The server's page can say so with [[Inverse of::Hosts]].
