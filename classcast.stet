// Sends one lesson file to a whole classroom at once. The C programs on the teacher's machine and
// the laptops keep the sockets, the files and the clock, and the library makes the decisions.
