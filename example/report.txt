Repacking instructions
1. In tray T1, withdraw L02.
2. In tray T2, readdress L07 to 02134.
3. In tray T3, add 1 page to L10.
4. Start tray new-1, labeled mixed.
5. From tray T2 to tray new-1, move L07.
6. From tray T3 to tray new-1, move L10.
7. From tray T2 to tray T1, move the remaining 3 letters.
8. Relabel tray T1 from 20001 to 200.
9. Remove the empty tray T2.
If a tray is full, set its new letters aside until the others have been taken out.

Amended postage statement
Level      Weight up to  Letters   Price  Amount
5-digit              28        5  0.5930  2.9650
3-digit              28        6  0.6410  3.8460
full-rate            28        1  0.7800  0.7800
full-rate            56        1  1.0700  1.0700
Total                         13          8.6610

Amended postage  8.66
Already paid     8.30
Balance due      0.36
