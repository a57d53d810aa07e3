# A customer changes her PIN, on a test SIM that repeats it.
> 80 10 00 00 04 FF FF FF FF
< 91 27

# The main menu comes in two parts.
> 80 12 00 00 18
< D0 25 81 03 01 25 00 82 02 81 82 85 04 53 69 6B 61 8F 0B 01 53 65 6E 64 61 0F
> 00 C0 00 00 0F
< 20 6D 6F 6E 65 79 8F 07 02 4D 79 20 50 49 4E 90 00
> 80 14 00 00 0C 81 03 01 25 00 82 02 82 81 83 01 00
< 90 00

# She opens item 2. The phone asks for a wrong length, and retries.
> 80 C2 00 00 09 D3 07 82 02 01 81 90 01 02
< 91 24
> 80 12 00 00 00
< 6C 24
> 80 12 00 00 24
< D0 22 81 03 02 24 00 82 02 81 82 85 06 4D 79 20 50 49 4E 8F 06 01 52 65 73 65 74 8F 07 02 43 68 61 6E 67 65 90 00
> 80 14 00 00 0F 81 03 02 24 00 82 02 82 81 83 01 00 90 01 02
< 91 19
> 80 12 00 00 19
< D0 17 81 03 03 23 04 82 02 81 82 8D 08 04 4E 65 77 20 50 49 4E 91 02 04 06 90 00

# Her entry goes in a chain of two parts.
> 90 14 00 00 11 81 03 03 23 04 82 02 82 81 83 01 00 8D 05 04 34 38
< 90 00
> 80 14 00 00 02 32 31
< 91 22
> 80 12 00 00 22
< D0 20 81 03 04 21 80 82 02 81 02 8D 15 04 59 6F 75 72 20 50 49 4E 20 69 73 20 6E 6F 77 20 34 38 32 31 90 00
> 80 14 00 00 0C 81 03 04 21 80 82 02 82 81 83 01 00
< 90 00
