.converter { display: grid; line-height: 1.25; overflow-wrap: anywhere; }
