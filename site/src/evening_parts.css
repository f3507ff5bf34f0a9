hgroup { overflow-wrap: anywhere }
