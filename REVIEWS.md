# Reviews

## 2027-01-08, after "Let the key ignore the addressee"

I called the package from a program that isn't committed.
- About 300 addresses by hand, with US, British, French, German and Hungarian line orders. They had names and notes that look like streets, odd numbers and punctuation, and repeated parts.
- 120,000 whole US addresses built from a known answer, with addressees, places and missing commas. All had the right key.
- 280,000 jumbles in seven line orders, with the setting on and off, and tidied twice. None panicked, only the key changed, and tidying again changed nothing.
- 27 kinds of long text, at 50 and 200 KB. Time grew in step with size, to 1.5 s at most.

### Bugs

All need `key_ignores_addressee: true`. They use the ticket's tables and line order unless others are given. The right answer in each is a key that keeps the number, by rule 9 in NOTES.md: houses or units whose numbers differ never share a key. With the setting, one of two customers is dropped as a duplicate. The lost words are reported as unrecognized in the first two, but so is every addressee. README.md's list of doors that may merge has none of these.

1. **A note with a number and a street type replaces the real address in the key, if the real street has no listed type.**
   - "1500 Broadway (between 43rd and 44th St), Salem, MA 01970" and the same with 1501 both get `43RD AND 44TH ST SALEM MA 01970`.
   - "12 Broadway, Salem, MA 01970, entrance at 5 Elm St" and the same with 98 both get `5 ELM ST SALEM MA 01970 ENTRANCE AT`.
   - The keys should begin `1500 BROADWAY`, `1501 BROADWAY` and so on, as they do with the setting off. None of these has an addressee, and none is reported as lacking a house number.
2. **A house number is left out if another word shares its line and the street doesn't follow on that line.**
   - "No. 12, Main St, Salem, MA 01970" and "No. 14, Main St, Salem, MA 01970" both get `MAIN ST SALEM MA 01970`. So do "Ann Lee 12, Main St, …" and "Bob Ray 14, Main St, …". Yet "12, Main St, …" and "Ann Lee 12 Main St, …" keep the 12.
   - With French tables, "N° 12, rue Cler, 75007 Paris" and "N° 14, rue Cler, 75007 Paris" both get `RUE CLER PARIS 75007`.
   - With the tables of case 6, "Hauptstraße5, 10115 Berlin" and "Goethestraße7, 10115 Berlin" both get `10115 BERLIN`.
   - These are also reported as lacking a house number.
3. **A number that `words` labels as a unit's can be missing from the key.** I only saw this with unlikely text. With the tables of tests/full_tables.tests, and the lines unit, then house number and street, then city, then postal code, "12 Broadway 2nd Floor 1970" is mailed as `FL 1970` and `12 BROADWAY 2ND`. Its key is `12 BROADWAY 2ND`, and nothing is reported as unrecognized. The ticket leaves out only unrecognized words.

### For the owner to decide

These follow the ticket, README.md or NOTES.md, but could hurt a user. I saw each.

With the addressee ignored, different doors share a key:
- "Rose Cottage, Main St" and "Ivy Cottage, Main St". "Flat 2, 12 Main St" matches "12 Main St" if Flat isn't listed.
- "RR 2 Box 7" and "RR 3 Box 7", if Box is a box word. Each rural route has its own box 7.
- With British tables that list Flat and Floor, "Ground Floor Flat", "First Floor Flat", "Flat One" and "Flat Two" above "5 High St". So do "12 Nelson House" and "14 Nelson House" above it.
- "One Broadway, Salem, MA 01970" and "Two Broadway, …", whose key is just `SALEM MA 01970`.
- "Salem, 12 Main St" and "Boston, 12 Main St".

With it ignored, a duplicate is missed:
- "1st National Bank, PO Box 7, Salem, MA 01970" and "3M Company, PO Box 7, …" keep the company, which is read as a house and a street, with no doubt. "Anna Müller Hauptstr. 5 10115 Berlin" keeps the name, with no doubt either.
- "Ann Lee (555) 123-4567, 12 Main St, …" keeps the phone number.
- "Ann Lee, PO Box 7, 01970" is mailed to the city ANN LEE, even with Salem in the table of places.
- With the city first, "Anna Kiss, Budapest, Fő utca 5, 1011" keeps the name.

Whatever the setting:
- These get wrong lines with no doubt: `12 W END AVE` for West End Avenue, `12 OCEAN FRNT # 4`, and `100 N MAIN SALT LK` in `CITY` for "100 N Main Salt Lake City UT 84101". With places, so does "12 Old Salem, MA 01970".
- "12 Fifth Ave" doesn't match "12 5th Ave", and 12ÅB matches 12AB, with no doubt.
- "12 Main St, Salem, MA 01970, gate code 12345" is read with the city GATE CODE and the postal code 12345. The real ones are reported as unrecognized.

## 2027-01-08, a second review

I looked at boxes, the table of places, the shape of the word tables and other countries' line orders, from a program that isn't committed.
- About 600 addresses by hand, including Dutch, Czech, Swiss, Australian, Argentine, Brazilian and Russian ones.
- 15,000 British, German, Italian, Québec and Brazilian addresses built from a known answer, with and without commas and places. They showed bug 2, and one missed duplicate that's listed last.
- 462 odd numbers, each as a house's, a unit's and a box's. Apart from spaces and hyphens, only an accent ever failed to tell two keys apart.
- Tables of 40,000 places that share one code, spelling or name, and long texts of accents, hyphens and joined types. None took over 0.2 s, and nothing panicked.

### Bugs

None needs `key_ignores_addressee`, though it makes the first worse. They use `full_usa()` of tests/full_tables.tests unless other tables are given.

1. **A unit's number just before the city becomes the house number, and the city becomes its street.**
   - "PO Box 7 #12, Salem, MA 01970" is mailed as `# 12 SALEM`, `PO BOX 7` and `MA 01970`. The last line should be `SALEM MA 01970`, as it is with "Apt 12", since `#` is always a unit word and the city is set off by commas. The only doubt is a missing city. With Salem as a place, SALEM is printed twice.
   - "One Main St, #12, Salem, MA 01970" is mailed as `ONE MAIN ST`, `# 12 SALEM` and `MA 01970`.
   - "12 Broadway, 4B, Fall River, MA 02720" is mailed as `12 BROADWAY`, `4B FALL RIV` and `MA 02720`. With Salem for Fall River, it's read rightly.
   - With the addressee ignored, different doors merge. 12 and 14 Broadway both get `4B FALL RIV MA 02720`, against rule 9. "One Main St, #12, …" and "Two Elm St, #12, …" both get `12 SALEM MA 01970`.
2. **Where the house number follows the street, a box's postal code or a numbered city is read as a street address.** A box needs no street, so the first three should keep the order that they were typed in. Each reports as missing a part that was typed.
   - Take the box word Caixa Postal, the region SP, the pattern 99999-999, and the lines street and house number, then box, then city and region, then postal code. "Caixa Postal 12, Campinas, SP, 13012-970" is mailed as `SP 13012-970`, `CAIXA POSTAL 12` and `CAMPINAS`. Every box that I tried in this order was misread, even with places.
   - With the box word Pf and the lines city, then street and house number, then box, then postal code, "Budapest, Pf. 12, 1011" has the right lines, but 1011 is unrecognized.
   - With the box word Postfach and the lines street and house number, then box, then postal code and city, "Postfach 123, 3000 Bern 8" is mailed as `BERN 8`, `POSTFACH 123` and `3000`. "Bahnhofstrasse 5, 3000 Bern 8" does get the city BERN 8.
   - With those tables, "3000 Bern 8, Bahnhofstrasse 5" is mailed as `BERN 8` and `3000 BAHNHOFSTRASSE 5`, **with no doubt**, against rule 6. It's read rightly without the 8.
3. **North Street loses its name if a second type follows.** "12 North Street Extension, Salem, MA 01970" is mailed as `12 N STREET EXT`, with North as a direction, STREET as the name and no doubt. It has the key of "12 N St Ext, …". North should stay the name, as in "12 North St", or at least be reported, by SPEC.md and rule 6. NOTES.md keeps N St and North St apart. "East Avenue Extension" goes the same way.
4. **A place whose name has parentheses isn't found when it's typed exactly as listed.** The table accepts it, so rule 12 should hold. The lines are those of Bern above.
   - With the place "Frankfurt (Oder)", also spelled Frankfurt, "Hauptstr. 5, 15230 Frankfurt (Oder)" ends in `15230 FRANKFURT ODER` and an unrecognized `ODER`. Its key ends in `ODER ODER`, and misses that of "Hauptstr. 5, 15230 Frankfurt".
   - With the place "Kempten (Allgäu)", "Hauptstr. 5, 87435 Kempten (Allgäu)" reports that no place fits, and that the code is that of KEMPTEN ALLGÄU.
5. **Adding a longer spelling of a region makes its full name count as an abbreviation.** Add "Washington State" and "New York State" to the rows of WA and NY. Then "12 Main St, Port Washington 11050" is mailed to `PORT WA 11050` with no doubt, and "12 Main St, New York 10001" to `NY 10001` with no city. By NOTES.md, the first should be reported and the second should have the city NEW YORK, as they do without those spellings.
6. **The order of two rows with one standard form changes the lines.** With the directions `["NW", "Northwest"]` and then `["NW", "N.W."]`, "12 Elm St NW Washington DC 20001" is mailed to the city `NW WASHINGTON`, and the NW of "12 Elm St, NW, Washington, DC 20001" is unrecognized. Both should have `12 ELM ST NW`, as they do if the rows are swapped or joined. The keys are right.

### For the owner to decide

These follow README.md or NOTES.md, or aren't ruled out by them, but could hurt a user. I saw each.

Wrong lines with no doubt:
- The default `name_prefixes` mails "9000 St. Gallen" as `9000 SAINT GALLEN`.
- "123 South West Temple" is mailed as `123 SW TEMPLE`, and misses "123 S West Temple".
- With places, a city that disagrees with its code passes if the code's own city ends its name. "12 Main St Apt 4 W Orange NJ 07050" is mailed to `APT 4 W` in Orange, and "12 Main St Lake Dallas TX 75201" to `12 MAIN ST LK` in Dallas.

Other misreadings, which are reported:
- "PO Box 7, 29 Palms, CA 92277" has the house 29 on PALMS, and no city.
- If West, TX is a place, "12 Main St W, TX 75201" fits no place, though "12 Main St E, TX 75201" gets Dallas.

Keys:
- "12 Å Main St" matches "12 A Main St", with a doubt, and "PO Box Å" matches "PO Box A", with none.
- With no doubt, "Postfach 12 34 56" misses "Postfach 123456", "N. E. Main St" misses "N.E. Main St", "rue de l' Eglise" misses "rue de l'Église", and "Apt 4 Bldg 2" misses "Bldg 2 Apt 4".
- With a doubt, "12 Broadway New York New York" and Québec's "4B 3e Avenue Laval QC H7X 1A1" miss the keys that they have with commas.
