What is in a room is [[Is transitive::true|also in]] its building, and so on.
