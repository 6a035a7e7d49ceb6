b { white-space: normal; overflow-wrap: anywhere }
