p { margin: 0; overflow-wrap: anywhere; }
