/* A club's name may be longer than a phone is wide. */
.kept { white-space: normal; overflow-wrap: anywhere }
