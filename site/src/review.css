.possible-copy { max-width: none; overflow-wrap: anywhere }
