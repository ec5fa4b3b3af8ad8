.manager-address { overflow-wrap: anywhere }
