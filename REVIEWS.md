# Reviews

## 2027-01-08, after "Let the key ignore the addressee"

I called the package from a program that isn't committed.
- About 300 addresses by hand, with US, British, French, German and Hungarian line orders. They had names and notes that look like streets, odd numbers and punctuation, and repeated parts.
- 120,000 whole US addresses built from a known answer, with addressees, places and missing commas. All had the right key.
- 280,000 jumbles in seven line orders, with the setting on and off, and tidied twice. None panicked, only the key changed, and tidying again changed nothing.
- 27 kinds of long text, at 50 and 200 KB. Time grew in step with size, to 1.5 s at most.

### Bugs

All need `key_ignores_addressee: true`. They use the ticket's tables and line order unless others are given. The right answer in each is a key that keeps the number, by rule 9 in NOTES.md: houses or units whose numbers differ never share a key. With the setting, one of two customers is dropped as a duplicate. The lost words are reported as unrecognized in the first two, but so is every addressee. README.md's list of doors that may merge has none of these.

1. **A note with a number and a street type replaces the real address in the key, if the real street has no listed type.**
   - "1500 Broadway (between 43rd and 44th St), Salem, MA 01970" and the same with 1501 both get `43RD AND 44TH ST SALEM MA 01970`.
   - "12 Broadway, Salem, MA 01970, entrance at 5 Elm St" and the same with 98 both get `5 ELM ST SALEM MA 01970 ENTRANCE AT`.
   - The keys should begin `1500 BROADWAY`, `1501 BROADWAY` and so on, as they do with the setting off. None of these has an addressee, and none is reported as lacking a house number.
2. **A house number is left out if another word shares its line and the street doesn't follow on that line.**
   - "No. 12, Main St, Salem, MA 01970" and "No. 14, Main St, Salem, MA 01970" both get `MAIN ST SALEM MA 01970`. So do "Ann Lee 12, Main St, …" and "Bob Ray 14, Main St, …". Yet "12, Main St, …" and "Ann Lee 12 Main St, …" keep the 12.
   - With French tables, "N° 12, rue Cler, 75007 Paris" and "N° 14, rue Cler, 75007 Paris" both get `RUE CLER PARIS 75007`.
   - With the tables of case 6, "Hauptstraße5, 10115 Berlin" and "Goethestraße7, 10115 Berlin" both get `10115 BERLIN`.
   - These are also reported as lacking a house number.
3. **A number that `words` labels as a unit's can be missing from the key.** I only saw this with unlikely text. With the tables of tests/full_tables.tests, and the lines unit, then house number and street, then city, then postal code, "12 Broadway 2nd Floor 1970" is mailed as `FL 1970` and `12 BROADWAY 2ND`. Its key is `12 BROADWAY 2ND`, and nothing is reported as unrecognized. The ticket leaves out only unrecognized words.

### For the owner to decide

These follow the ticket, README.md or NOTES.md, but could hurt a user. I saw each.

With the addressee ignored, different doors share a key:
- "Rose Cottage, Main St" and "Ivy Cottage, Main St". "Flat 2, 12 Main St" matches "12 Main St" if Flat isn't listed.
- "RR 2 Box 7" and "RR 3 Box 7", if Box is a box word. Each rural route has its own box 7.
- With British tables that list Flat and Floor, "Ground Floor Flat", "First Floor Flat", "Flat One" and "Flat Two" above "5 High St". So do "12 Nelson House" and "14 Nelson House" above it.
- "One Broadway, Salem, MA 01970" and "Two Broadway, …", whose key is just `SALEM MA 01970`.
- "Salem, 12 Main St" and "Boston, 12 Main St".

With it ignored, a duplicate is missed:
- "1st National Bank, PO Box 7, Salem, MA 01970" and "3M Company, PO Box 7, …" keep the company, which is read as a house and a street, with no doubt. "Anna Müller Hauptstr. 5 10115 Berlin" keeps the name, with no doubt either.
- "Ann Lee (555) 123-4567, 12 Main St, …" keeps the phone number.
- "Ann Lee, PO Box 7, 01970" is mailed to the city ANN LEE, even with Salem in the table of places.
- With the city first, "Anna Kiss, Budapest, Fő utca 5, 1011" keeps the name.

Whatever the setting:
- These get wrong lines with no doubt: `12 W END AVE` for West End Avenue, `12 OCEAN FRNT # 4`, and `100 N MAIN SALT LK` in `CITY` for "100 N Main Salt Lake City UT 84101". With places, so does "12 Old Salem, MA 01970".
- "12 Fifth Ave" doesn't match "12 5th Ave", and 12ÅB matches 12AB, with no doubt.
- "12 Main St, Salem, MA 01970, gate code 12345" is read with the city GATE CODE and the postal code 12345. The real ones are reported as unrecognized.
