What is in a room is [[Is transitive::true|also in]] its building, and so on.
A service is [[Follows from::Runs on > Located in|where its server is]].
A thing's places lie [[Is nested::true|one inside another]].
