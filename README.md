# oneword
Assigns tags and bit positions so that many variants fit one fixed-width word, and adds new variants later without changing any existing encoding.
