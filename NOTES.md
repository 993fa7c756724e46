# Notes

## Rules that must always hold

### Any address
1. Tidying a tidied address changes neither its lines nor its key.
2. My house number, unit number and postal code keep every digit, including leading zeros. A mistyped postal code has exactly the digits that I typed.
3. A word is never treated as a street type if that would leave my street without a name.
4. No word that I typed is lost, though my city may get its standard name, and one that isn't recognized is kept.
5. Whatever I type gets an answer, and a reading that could have gone either way is reported.
6. A whole box address with no street, typed in my line order with commas, is never given one, unless its city begins with a number, or has a street type and a number in its middle.

### The key
7. The usual ways of typing my address give one key, and bars or bullets in place of my commas never change it.
8. Leaving the commas out of an ordinary whole address keeps its key. For a street that's read as named after a direction, a unit that runs into the city, a city that won as the longest or one that was added, a doubt will do. This doesn't cover the comma between an addressee and a street or a city, or one before a direction that begins a listed city.
9. My neighbor's address gives another key, so houses or units whose numbers differ in a digit, a letter or a fraction never share one. The exception is an accent in digits and then two or more letters, as in 12ÅB.
10. The addressee counts in my key unless I have it ignored. If I do, only the key changes, and it loses no number.

### The tables
11. Splitting or reordering the rows of my word tables changes no answer.
12. The table of places never adds, drops or changes a postal code. It only renames or adds a city or a region from a place that agrees with all that I typed. If no place fits, my lines and key are as they'd be without it, unless that would break rule 1.
13. If my whole address fits one place in one way, every spelling of my city gives the same lines and key, with or without the commas around it.

## Other rules

### Separators and punctuation
- Semicolons, parentheses and a dash between spaces separate parts, as commas do. So "12 - 14 Elm St" has the house number 14, and an unrecognized 12.
- Beside a dash, a middle dot or a slash, a line end, another separator or a dropped period will do for a space. But a slash that begins a line stays, and "C./ Mayor" is "C/ Mayor".
- Any word with a digit is a number, so the slash stays in "Apt 4 / 12 Elm St" and "Hauptstr. 5 / 10115 Berlin".
- A hyphen between a street's type and a number is a space, as in Hwy-66. It stays if the whole is likelier to be a unit's, a box's or a house's number, as in "Suite PL-2" and "PL-4 Elm St", or a region and a postal code.
- Periods, colons and double quotes are dropped, but a period or a colon between digits stays, and so does a minus sign.

### Word tables
- A word from a table may be typed with other accents, apostrophes or hyphens, unless that would give it two meanings.
- A box word, a region or the country's name may be typed as initials with spaces, as in "P. O. Box" and "D. C.". A direction may not, since "12 N E St" is North E Street.
- A spelling is an abbreviation if it leaves letters out of another in its row, and isn't just some of that one's words. So Washington isn't one beside Washington State, nor Northwest beside North West. With over four letters it has to leave out two, so Harbor isn't one beside Harbour. With four or fewer, and no more than the standard form, it may have other letters, as XING and PQ do.

### Houses and streets
- "#" before the address's only number marks the house number. In a box address with no street it marks a unit, unless it follows an unrecognized word, as in "RR #2". "#" or "No." between a unit word and its own number is dropped.
- A first number that stands alone before a street with a type and no number, as in "12345, Elm St", is the house number and not the postal code.
- A valid code after a region that's abbreviated or stands alone isn't a house number that follows its street, if the line order has the code just after the region.
- A number or a lone letter that begins a street's name of several words is reported, as in "12 14 Elm St" and "12 8 Mile Rd". An ordinal isn't.
- St in the middle of a street's name, or before a final number or letter, is never read as Saint. It's reported if it isn't the type.

### Units and boxes
- A unit word with no number, such as Bsmt, is a unit if a separator or another unit follows it, and it begins its segment or follows a unit, a house number that comes after its street, or a street's type. A road's number and a direction may follow that type, as in "Hwy 66 W Bsmt".
- A word that's listed as needing no number is a whole unit before # and a unit's number or letter, or before an ordinal and its unit word, with or without a separator. It isn't one if only a house number and a direction come before it, so "12 N Front #4" is on Front. "Rear 4", "Rear No. 4" and "Bsmt B" are each one unit.
- The B of "Apt 4 B" and the PH of "Apt PH" are the unit's if a separator or another unit follows them. A number may follow the B too.
- Numbers that fill the rest of a segment after a box's are part of it, as in "Postfach 12 34 56". A fraction is part of the unit before it.
- Two letters after a unit word are the region if they spell one, other words come before them in their segment, and it's the one before the postal code or the last of several. So "Cedar Key FL" has no unit. That doesn't apply to an alike unit word, as in "12 Main St Apt NE 68102".
- An alike unit word, such as Apt, is reported if it's read as part of a street's name or as the start of a city's.

### Cities
- A street that would run up to the region with no separator, end in a spelled-out type and leave no city ends at the first type that follows a name, and that's reported. A direction or a prefix is a name here only if that leaves a city of two types. So "12 North Street Lake Forest IL" is split after Street, and "12 North Lake Road MA" stays whole.
- A spelled-out region or a later line may stand in for the city, if splitting the street would give just its last type. So "12 Oak Park Avenue New York" has the city New York, while "12 Oak Street Lake Forest Illinois" is split.
- A city that follows a street, a unit or a box with no separator is reported if it holds a unit word or begins with a number or a lone letter.
- A line of numbers and lone letters, such as 4B or #4, is never the city. With no unit word, it's unrecognized.
- A number that stands alone just before the city isn't the house number, if a box, another house number or a line with a street type comes before it. For #12 and a city with no type, any earlier line will do. Without a box, a region or a postal code has to show which words are the city. Words with an abbreviated type, such as Main St, are only taken for that city in a whole address.
- With no street, a unit such as #12 is reported if it's just before a city of three or more words that has a street type before its last, as Salt Lake City does.
- Where the postal code comes just before the city, a number in the words after it is the city's, if there's a box or another street. So "3000 Bern 8, Bahnhofstrasse 5" has the city BERN 8.
- Where the house number follows the street, a city's number is reported if the city has a street type and no street does, or if it follows a region or a postal code that it should come before. So is one in a city of three or more words, if the line order has the street next and there's none.

### Regions, postal codes and the country's name
- An abbreviated region just before the postal code is the region, whatever follows the code. Otherwise the outermost one is.
- A region with no separator before it is reported unless it's abbreviated. Two letters between a city and a postal code count as abbreviated, even if their row has no longer spelling.
- With no other city, a region that's spelled out, such as New York, is read as the city, and reported unless a place fits. It's never a rival to another city that fits, so "12 Broadway NYC New York 10001" has no doubt.
- A city that has other words and then a spelling of the address's own region, as in "Miami Florida, FL" and "East New York, NY", keeps them in the lines and the key, and is reported.
- A final number of four or more digits, with at most one hyphen, is the postal code even if it fits no pattern, and is reported. That needs a line order with the code just after the region, the region just before the number, and no valid code. A house number doesn't count as a valid code.
- The country's name is read if it's last and follows a separator, a number or a region, or if it stands between the region and a final postal code. A final city that ends in it, as "Paris France" and "Fort de France" do, is printed whole and reported, and the key leaves the name out.

### Keys
- A name is printed as it was typed. In the key, the spellings of a type, a prefix or a unit word match, and so do a direction's unless it begins a street's name, so "N St" and "North St" stay different streets.
- A street type is only labeled if it's a word of its own. In the key, a listed type is split from the end of any word with no digit in a street, a city, a region or an unrecognized line, and what's left is split in turn. A direction that's joined to a street's only type is its name, so Nordstraße matches "Nord Straße" and not "N Straße".
- A word with a digit keeps its accents unless it's an ordinal, and so does a unit's number with no digit, as in Apt Å. Letters such as Ø, Ł and Œ aren't accented ones.
- In a house's or a unit's number, "12 1/2", "12-1/2", "12½" and "12 ½" are each read as one number in any line order, are printed as typed, and match. So do ¼ and ¾, but no other fraction, and none in a box's number or a name. "121/2" matches none of them.
- 62704 and 62704-1234 give different keys.
- If the line order has a unit, several numbered units keep their typed order in the key. "2nd Floor" doesn't match "Floor 2".
- A unit that may be taken for part of the city, such as Rear, Apt PH or Apt N, stays between the street and the city in the key. So if it's typed somewhere else, the key does depend on their split.

### Ignoring the addressee
- A digit of any script keeps an addressee's line in the key, and so does a `#`. Initials such as J. R. don't.
- If the house number looks like an ordinal, the addressee ends at its first line with a digit. So "1500 Broadway (between 43rd and 44th St)", where 43rd is taken for the house number, keeps BETWEEN in its key.

### Places
- Rows with the same city and region are one place. Names are the same if they're printed alike, so case and periods don't matter, but an accent, a hyphen or an abbreviation does.
- Spellings match as cities do in the key, so W Palm Bch is West Palm Beach if the tables have W and Bch.
- A place with no region agrees with any, and a typed code that fits no pattern is ignored.
- A listed 01970-1234 doesn't cover a typed 01970, and a place with no codes agrees with no valid one. If a pattern has several gaps, the part before any of them may be listed.
- A place's standard name is printed as the table gives it, in capitals, so St Louis isn't made SAINT LOUIS. A city that's typed just that way stays so, even if several places fit.
- If commas around some words would make them a city that fits, the address is read as if it had them. They may show a postal code, as in "Cedar Key 32625". No word that had a part may become unrecognized, and the street has to keep a name. A direction will do, so "12 North Miami FL 33101" is on North, and reported.
- If several cities fit that way, the one with the most characters as typed wins, with the doubt `:unclear_street_end`. Otherwise a typed city that fits brings no doubt about itself or its region.
- A direction that such commas set off joins the street, as it does with typed ones, unless it follows a separator and begins a listed city that agrees with any typed region. So "12 Main St W Palm Beach FL 33480" is on Main St W in Palm Beach, but with a comma before the W it fits no place.
- Separators inside a listed spelling don't split the city when they're typed at the same words, and aren't printed. Any will do for the slash of "Biel / Bienne", but a comma won't do for the parentheses of "Frankfurt (Oder)", and "Frankfurt (oder im Hof)" has a note.
- A city that's typed with its listed separators isn't cut short to fit another place, unless the rest is its region. So "60311 Frankfurt (Oder)" fits no place, even if Frankfurt has that code.
- The table may tell a city from a region, a unit, a direction or the country's name where commas alone don't, if a place then fits. So "East New York 11207" is that city, and not East in NY, and "Key W, FL" is Key West. And "12 Main St, Massachusetts 01970" gets Salem, as it does with MA. A region that's also a listed spelling stays the city, so no place fits "New York 11207".
- A city that the street has swallowed counts as typed, if commas would show a listed city with its own region, and leave the street more than a direction. So "12 Broadway Phila Pennsylvania 91103" fits no place, and doesn't get Pasadena.
