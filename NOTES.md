# Notes

## Open questions
- Should an unrecognized line count in the key? It may be a recipient ("Ann Lee") or a separate home ("Garden Cottage"). It counts, since merging two homes does more harm than missing a duplicate.
- Should 62704 and 62704-1234 match? They don't, since the spec says that postal codes keep every digit.

## Rules that must always hold
1. Tidying a tidied address changes neither its lines nor its key.
2. My house number, unit number and postal code keep every digit, including leading zeros.
3. A word is never treated as a street type if that would leave my street without a name.
4. No word that I typed is lost, and one that isn't recognized is kept.
5. The usual ways of typing my address give one key, and my neighbor's address gives another.
6. Whatever I type gets an answer, and a reading that could have gone either way is reported.

## Other rules
- Commas, semicolons, parentheses, line ends and a dash between spaces all separate parts. So "12 - 14 Elm St" has the house number 14, and an unrecognized 12.
- Periods, colons and double quotes are dropped, but a period or a colon between digits stays, and so does a minus sign.
- A name is printed as it was typed, so "N St" and "North St" stay different streets.
- St in the middle of a street's name is kept as St, and reported.
- With no other city, a region that's spelled out, such as New York, is read as the city, and reported.
- Several units keep the order that they were typed in, in the key too, and "2nd Floor" doesn't match "Floor 2".
- "#" before the address's only number marks the house number. "#" or "No." after a unit word is dropped.
- A street type has to be a word of its own, so "Hauptstr." doesn't match "Hauptstraße".
