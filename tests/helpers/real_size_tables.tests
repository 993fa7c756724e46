// US tables of a real size. Many of the types are also words in the names of streets and cities.

import postal { Tables }

import ./builders { rows }

const street_types = """
  ALY, Alley; ANX, Annex; ARC, Arcade; AVE, Avenue, Av; BYU, Bayou; BCH, Beach; BND, Bend;
  BLF, Bluff; BLFS, Bluffs; BTM, Bottom; BLVD, Boulevard; BR, Branch; BRG, Bridge; BRK, Brook;
  BYP, Bypass; CP, Camp; CYN, Canyon; CPE, Cape; CSWY, Causeway; CTR, Center, Centre; CIR, Circle;
  CLF, Cliff; CLFS, Cliffs; CLB, Club; CMN, Common; CMNS, Commons; COR, Corner; CRSE, Course;
  CT, Court; CV, Cove; CRK, Creek; CRES, Crescent; CRST, Crest; XING, Crossing; CURV, Curve;
  DL, Dale; DM, Dam; DV, Divide; DR, Drive; EST, Estate; ESTS, Estates; EXPY, Expressway;
  EXT, Extension; FALL; FLS, Falls; FRY, Ferry; FLD, Field; FLDS, Fields; FLT, Flat; FRD, Ford;
  FRST, Forest; FRG, Forge; FRK, Fork; FRKS, Forks; FT, Fort; FWY, Freeway; GDN, Garden;
  GDNS, Gardens; GTWY, Gateway; GLN, Glen; GRN, Green; GRV, Grove; HBR, Harbor; HVN, Haven;
  HTS, Heights; HWY, Highway; HL, Hill; HLS, Hills; HOLW, Hollow; INLT, Inlet; IS, Island; ISLE;
  JCT, Junction; KY, Key; KNL, Knoll; LK, Lake; LKS, Lakes; LAND; LNDG, Landing; LN, Lane;
  LGT, Light; LCK, Lock; LDG, Lodge; LOOP; MALL; MNR, Manor; MDW, Meadow; MDWS, Meadows; MEWS;
  ML, Mill; MLS, Mills; MSN, Mission; MTWY, Motorway; MT, Mount; MTN, Mountain; NCK, Neck;
  ORCH, Orchard; OVAL; OPAS, Overpass; PARK; PKWY, Parkway; PASS; PSGE, Passage; PATH; PIKE;
  PNE, Pine; PNES, Pines; PL, Place; PLN, Plain; PLNS, Plains; PLZ, Plaza; PT, Point; PRT, Port;
  PR, Prairie; RAMP; RNCH, Ranch; RPD, Rapid; RPDS, Rapids; RST, Rest; RDG, Ridge; RIV, River;
  RD, Road; RTE, Route; ROW; RUE; RUN; SHL, Shoal; SHR, Shore; SHRS, Shores; SKWY, Skyway;
  SPG, Spring; SPGS, Springs; SPUR; SQ, Square; STA, Station; STRM, Stream; ST, Street, Str;
  SMT, Summit; TER, Terrace; TRCE, Trace; TRAK, Track; TRL, Trail; TRLR, Trailer; TUNL, Tunnel;
  TPKE, Turnpike; UN, Union; VLY, Valley; VIA, Viaduct; VW, View; VLG, Village; VL, Ville;
  VIS, Vista; WALK; WALL; WAY; WL, Well; WLS, Wells
  """

const directions = """
  N, North; S, South; E, East; W, West; NE, Northeast, North East; NW, Northwest, North West;
  SE, Southeast, South East; SW, Southwest, South West
  """

const unit_words = """
  APT, Apartment; BSMT, Basement; BLDG, Building; DEPT, Department; FL, Floor; FRNT, Front;
  HNGR, Hangar; KEY; LBBY, Lobby; LOT; LOWR, Lower; OFC, Office; PH, Penthouse; PIER; REAR;
  RM, Room; SIDE; SLIP; SPC, Space; STOP; STE, Suite; TRLR, Trailer; UNIT; UPPR, Upper
  """

const states = """
  AL, Alabama; AK, Alaska; AZ, Arizona; AR, Arkansas; CA, California; CO, Colorado;
  CT, Connecticut; DE, Delaware; DC, District of Columbia; FL, Florida; GA, Georgia; HI, Hawaii;
  ID, Idaho; IL, Illinois; IN, Indiana; IA, Iowa; KS, Kansas; KY, Kentucky; LA, Louisiana;
  ME, Maine; MD, Maryland; MA, Massachusetts; MI, Michigan; MN, Minnesota; MS, Mississippi;
  MO, Missouri; MT, Montana; NE, Nebraska; NV, Nevada; NH, New Hampshire; NJ, New Jersey;
  NM, New Mexico; NY, New York; NC, North Carolina; ND, North Dakota; OH, Ohio; OK, Oklahoma;
  OR, Oregon; PA, Pennsylvania; PR, Puerto Rico; RI, Rhode Island; SC, South Carolina;
  SD, South Dakota; TN, Tennessee; TX, Texas; UT, Utah; VT, Vermont; VA, Virginia; WA, Washington;
  WV, West Virginia; WI, Wisconsin; WY, Wyoming
  """

pub fn real_size_tables() -> Tables {
  Tables {
    street_types: rows(street_types),
    directions: rows(directions),
    unit_words: rows(unit_words),
    alike_unit_words: ["Apt", "Suite", "Unit"],
    numberless_unit_words: ["Basement", "Front", "Lower", "PH", "Rear", "Side", "Upper"],
    box_words: rows("PO BOX, Post Office Box"),
    regions: rows(states),
    country_names: ["USA", "United States"],
    name_prefixes: rows("Saint, St; Mount, Mt; Fort, Ft"),
    postal_codes: ["99999", "99999-9999"],
  }
}
