.fit div, .fit small { white-space: normal; overflow-wrap: anywhere }
.badge { flex: none }
