AD AH AM AN AS AT AW AX BE BY DO EH EX GO HA HE HI HO ID IF IN IS IT LO MA ME MY NO OF OH OK ON OR
OW OX PA PI SO TO UH UM UP US WE YE YO

AAH ABS ACE ACT ADD ADO ADS AFT AGE AGO AHA AHS AID AIL AIM AIR ALB ALE ALL ALP ALT AMP AND ANT ANY
APE APP APT ARC ARE ARK ARM ART ASH ASK ASP ATE AUK AWE AWL AWN AXE AYE BAA BAD BAG BAH BAN BAP BAR
BAT BAY BED BEE BEG BET BEY BIB BID BIG BIN BIO BIT BIZ BOA BOB BOD BOG BOO BOP BOT BOW BOX BOY BRA
BRO BRR BUD BUG BUM BUN BUR BUS BUT BUY BYE CAB CAD CAM CAN CAP CAR CAT CAW COB COD COG CON COO COP
COT COW COY CRY CUB CUD CUE CUP CUR CUT DAB DAD DAM DAY DEN DEW DID DIE DIG DIM DIN DIP DOC DOE DOG
DON DOS DOT DRY DUB DUD DUE DUG DUH DUN DUO DYE EAR EAT EBB EEK EEL EFT EGG EGO EKE ELD ELF ELK ELL
ELM EMO EMS EMU END ENS EON ERA ERE ERG ERR ETA EVE EWE EYE FAB FAD FAN FAR FAT FAX FAY FED FEE FEN
FEW FEY FEZ FIB FIE FIG FIN FIR FIT FIX FLU FLY FOB FOE FOG FOP FOR FOX FRO FRY FUG FUN FUR GAB GAD
GAG GAL GAP GAR GAS GAY GEE GEL GEM GET GIG GIN GIT GNU GOB GOD GOO GOT GUM GUN GUT GUY GYM HAD HAG
HAM HAP HAS HAT HAW HAY HEM HEN HEP HER HEW HEX HEY HID HIE HIM HIP HIS HIT HMM HOB HOD HOE HOG HOP
HOT HOW HUB HUE HUG HUH HUM HUT ICE ICY IDS IFS ILK ILL IMP INK INN INS ION IRE IRK ITS IVY JAB JAG
JAM JAR JAW JAY JET JIB JIG JOB JOG JOT JOY JUG JUT KEG KEN KEY KID KIN KIP KIT LAB LAD LAG LAM LAP
LAV LAW LAX LAY LEA LED LEE LEG LEI LET LID LIE LIP LIT LOB LOG LOO LOP LOT LOW LOX LUG LUX LYE MAC
MAD MAG MAN MAP MAR MAS MAT MAW MAX MAY MEH MEN MET MEW MIC MID MIL MIX MOA MOB MOD MOM MOO MOP MOT
MOW MUD MUG MUM NAB NAG NAH NAN NAP NAW NAY NEE NET NEW NIB NIL NIP NIT NIX NOB NOD NOR NOT NOW NTH
NUB NUN NUT OAF OAK OAR OAT OBI ODD ODE OFF OFT OHM OHO OHS OIL OLD OLE ONE OOH OPT ORB ORC ORE OUR
OUT OVA OWE OWL OWN PAD PAL PAN PAP PAR PAS PAT PAW PAY PEA PEC PEE PEG PEN PEP PER PET PEW PIE PIG
PIN PIP PIT PLY POD POI POL POO POP POT POX PRO PRY PSI PUB PUG PUN PUP PUT RAD RAG RAM RAN RAP RAT
RAW RAY REC RED REF REP REV RHO RIB RID RIG RIM RIP ROB ROC ROD ROE ROT ROW RUB RUE RUG RUM RUN RUT
RYE SAC SAD SAG SAP SAT SAW SAX SAY SEA SEC SEE SET SEW SEX SHE SHH SHY SIB SIC SIN SIP SIR SIS SIT
SIX SKI SKY SLY SOB SOD SOL SON SOP SOT SOW SOX SOY SPA SPY STY SUB SUE SUM SUN SUP TAB TAD TAG TAM
TAN TAP TAR TAT TAU TAX TEA TEE TEN THE THO THY TIC TIE TIN TIP TIS TOE TOG TOM TON TOO TOP TOR TOT
TOW TOY TRY TSK TUB TUG TUN TUT TUX TWO UGH UMP UPS URN USE VAC VAN VAT VEG VET VEX VIA VIE VIM VOW
WAD WAG WAN WAR WAS WAX WAY WEB WED WEE WEN WET WHO WHY WIG WIN WIT WOE WOK WON WOO WOW WRY YAK YAM
YAP YAW YAY YEA YEN YEP YES YET YEW YIN YIP YOB YON YOU YUK YUM YUP ZAG ZAP ZED ZEN ZIG ZIP ZIT ZOO

AAHS ABED ABET ABLE ABLY ABUT ACED ACES ACHE ACHY ACID ACNE ACRE ACTS ADDS AEON AERO AFAR AFRO AGAR
AGED AGES AGOG AGUE AHEM AHOY AIDE AIDS AILS AIMS AIRS AIRY AJAR AKIN ALAS ALBS ALEE ALES ALLY ALMS
ALOE ALPS ALSO ALTO ALTS ALUM AMEN AMID AMMO AMOK AMPS ANEW ANON ANTE ANTI ANTS APED APES APEX APPS
APSE AQUA ARCH ARCS AREA ARIA ARID ARKS ARMS ARMY ARTS ARTY ASHY ASKS ASPS ATOM ATOP AUKS AUNT AURA
AUTO AVER AVID AVOW AWAY AWED AWES AWLS AWNS AWRY AXED AXES AXIS AXLE AXON AYES BAAS BABE BABY BACK
BADE BAGS BAIL BAIT BAKE BALD BALE BALK BALL BALM BAND BANE BANG BANK BANS BAPS BARB BARD BARE BARK
BARM BARN BARS BASE BASH BASK BASS BAST BATE BATH BATS BAUD BAWL BAYS BEAD BEAK BEAM BEAN BEAR BEAT
BEAU BECK BEDS BEEF BEEN BEEP BEER BEES BEET BEGS BELL BELT BEND BENT BERG BERM BEST BETA BETS BEVY
BIAS BIBS BIDE BIDS BIER BIKE BILE BILK BILL BIND BINS BIOS BIRD BITE BITS BLAB BLAH BLAT BLED BLEW
BLIP BLOB BLOC BLOG BLOT BLOW BLUE BLUR BOAR BOAS BOAT BOBS BOCK BODE BODS BODY BOGS BOIL BOLA BOLD
BOLE BOLL BOLT BOMB BOND BONE BONG BONK BONY BOOK BOOM BOON BOOR BOOS BOOT BOPS BORE BORN BOSH BOSS
BOTH BOTS BOUT BOWL BOWS BOXY BOYS BOZO BRAD BRAE BRAG BRAN BRAS BRAT BRAY BRED BREW BRIE BRIG BRIM
BRIO BROS BROW BUCK BUDS BUFF BUGS BULB BULK BULL BUMP BUMS BUNG BUNK BUNS BUNT BUOY BURG BURL BURN
BURP BURR BURS BURY BUSH BUST BUSY BUTT BUYS BUZZ BYES BYRE BYTE CABS CADS CAFE CAGE CAGY CAKE CALF
CALL CALM CAME CAMP CAMS CANE CANS CANT CAPE CAPS CARB CARD CARE CARP CARS CART CASE CASH CASK CAST
CATS CAVE CAWS CEDE CELL CENT CERT CHAI CHAP CHAR CHAT CHEF CHEW CHEZ CHIC CHIN CHIP CHIT CHOP CHOW
CHUG CHUM CIAO CITE CITY CLAD CLAM CLAN CLAP CLAW CLAY CLEF CLIP CLOD CLOG CLOP CLOT CLOY CLUB CLUE
COAL COAT COAX COBS CODA CODE CODS COED COGS COIF COIL COIN COIR COLA COLD COLT COMA COMB COME CONE
CONK CONS COOK COOL COOP COOS COOT COPE COPS COPY CORD CORE CORK CORM CORN COSH COST COSY COTE COTS
COUP COVE COWL COWS COZY CRAB CRAG CRAM CRAW CRED CREW CRIB CROC CROP CROW CRUD CRUX CUBE CUBS CUDS
CUED CUES CUFF CULL CULT CUPS CURB CURD CURE CURL CURS CURT CUSP CUSS CUTE CUTS CYAN CYST CZAR DABS
DACE DADO DADS DAIS DALE DAME DAMN DAMP DAMS DANK DARE DARK DARN DART DASH DATA DATE DAUB DAWN DAYS
DAZE DEAD DEAF DEAL DEAN DEAR DEBT DECK DECO DEED DEEM DEEP DEER DEFT DEFY DEKE DELI DELL DEMO DENS
DENT DENY DESK DEWS DEWY DHOW DIAL DIBS DICE DIED DIES DIET DIGS DIKE DILL DIME DIMS DINE DING DINS
DINT DIPS DIRE DIRK DIRT DISC DISH DISK DISS DIVA DIVE DOCK DOCS DODO DOER DOES DOFF DOGE DOGS DOLE
DOLL DOLT DOME DONE DONS DOOM DOOR DOPE DORK DORM DORY DOSE DOST DOTE DOTH DOTS DOUR DOVE DOWN DOZE
DOZY DRAB DRAG DRAM DRAT DRAW DRAY DREG DREW DRIP DROP DRUB DRUG DRUM DUAL DUBS DUCK DUCT DUDE DUDS
DUEL DUES DUET DUFF DUKE DULL DULY DUMB DUMP DUNE DUNG DUNK DUNS DUOS DUPE DUSK DUST DUTY DYAD DYED
DYER DYES DYNE EACH EARL EARN EARS EASE EAST EASY EATS EAVE EBBS ECHO ECRU EDDY EDGE EDGY EDIT EELS
EGAD EGGS EGOS EKED EKES ELAN ELKS ELLS ELMS ELSE EMIR EMIT EMUS ENDS ENVY EONS EPEE EPIC ERAS ERGO
ERGS ERNE ERRS ERST ESPY ETAS ETCH EURO EVEN EVER EVES EVIL EWER EWES EXAM EXEC EXES EXIT EXPO EYED
EYES FACE FACT FADE FADS FAFF FAIL FAIN FAIR FAKE FALL FAME FANG FANS FARE FARM FARO FAST FATE FATS
FAUN FAUX FAVE FAWN FAYS FAZE FEAR FEAT FEED FEEL FEES FEET FELL FELT FEND FENS FERN FESS FEST FETA
FETE FEUD FIAT FIBS FIEF FIFE FIGS FILE FILL FILM FILO FIND FINE FINK FINS FIRE FIRM FIRS FISH FIST
FITS FIVE FIZZ FLAB FLAG FLAK FLAN FLAP FLAT FLAW FLAX FLAY FLEA FLED FLEE FLEW FLEX FLIP FLIT FLOE
FLOG FLOP FLOW FLUB FLUE FLUX FOAL FOAM FOBS FOCI FOES FOGS FOIL FOLD FOLK FOND FONT FOOD FOOL FOOT
FOPS FORA FORD FORE FORK FORM FORT FOUL FOUR FOWL FOXY FRAT FRAY FREE FRET FROG FROM FUEL FULL FUME
FUND FUNK FURL FURS FURY FUSE FUSS FUZZ GABS GADS GAFF GAGA GAGE GAGS GAIN GAIT GALA GALE GALL GALS
GAME GAMY GANG GAOL GAPE GAPS GARB GARS GASH GASP GATE GAVE GAWK GAWP GAYS GAZE GEAR GEEK GEES GEEZ
GELD GELS GEMS GENE GENT GERM GETS GHEE GIBE GIFT GIGS GILD GILL GILT GINS GIRD GIRL GIRT GIST GITS
GIVE GLAD GLAM GLEE GLEN GLIB GLOB GLOM GLOP GLOW GLUE GLUG GLUM GLUT GNAT GNAW GNUS GOAD GOAL GOAT
GOBS GOBY GODS GOER GOES GOLD GOLF GONE GONG GOOD GOOF GOON GOOP GORE GORY GOSH GOTH GOUT GOWN GRAB
GRAD GRAM GRAN GRAY GREW GREY GRID GRIM GRIN GRIP GRIT GROG GROW GRUB GUFF GULF GULL GULP GUMS GUNK
GUNS GURU GUSH GUST GUTS GUYS GYMS GYRE GYRO HACK HAFT HAGS HAIL HAIR HAJJ HAKE HALE HALF HALL HALO
HALT HAMS HAND HANG HANK HARD HARE HARK HARM HARP HART HASH HASP HAST HATE HATH HATS HAUL HAVE HAWK
HAWS HAYS HAZE HAZY HEAD HEAL HEAP HEAR HEAT HECK HEED HEEL HEFT HEIR HELD HELL HELM HELP HEMP HEMS
HENS HERB HERD HERE HERO HERS HEWN HEWS HIDE HIED HIES HIGH HIKE HILL HILT HIND HINT HIPS HIRE HISS
HITS HIVE HOAR HOAX HOBO HOBS HOCK HODS HOED HOER HOES HOGS HOLD HOLE HOLY HOME HOMY HONE HONK HOOD
HOOF HOOK HOOP HOOT HOPE HOPS HORA HORN HOSE HOST HOTS HOUR HOVE HOWL HUBS HUED HUES HUFF HUGE HUGS
HULA HULK HULL HUMP HUMS HUNG HUNK HUNT HURL HURT HUSH HUSK HUTS HYMN HYPE IAMB IBEX IBIS ICED ICER
ICES ICKY ICON IDEA IDES IDLE IDLY IDOL IFFY IKON ILLS IMPS INCH INFO INKS INKY INNS INTO IONS IOTA
IRIS IRKS IRON ISLE ITCH ITEM JABS JACK JADE JAGS JAIL JAMB JAMS JAPE JARS JAVA JAWS JAYS JAZZ JEEP
JEER JELL JERK JEST JETS JIBE JIBS JIGS JILT JINN JINX JIVE JOBS JOCK JOEY JOGS JOIN JOKE JOKY JOLT
JOTS JOWL JOYS JUDO JUGS JUMP JUNK JURY JUST JUTE JUTS KALE KART KEEL KEEN KEEP KEGS KELP KENS KEPT
KERB KERN KEYS KICK KIDS KILL KILN KILO KILT KIND KING KINK KIPS KISS KITE KITH KITS KIWI KNAP KNEE
KNEW KNIT KNOB KNOT KNOW KOAN KOHL KOOK LABS LACE LACK LACY LADE LADS LADY LAGS LAID LAIN LAIR LAKE
LAMA LAMB LAME LAMP LAMS LAND LANE LANK LAPS LARD LARK LASE LASH LASS LAST LATE LATH LATS LAUD LAVA
LAVE LAWN LAWS LAYS LAZE LAZY LEAD LEAF LEAK LEAN LEAP LEAS LEEK LEER LEES LEFT LEGS LEIS LEND LENS
LENT LESS LEST LETS LEVY LEWD LIAR LICE LICK LIDO LIDS LIED LIEF LIEN LIER LIES LIEU LIFE LIFT LIKE
LILT LILY LIMB LIME LIMN LIMO LIMP LIMY LINE LING LINK LINO LINT LION LIPS LIRA LISP LIST LITE LIVE
LOAD LOAF LOAM LOAN LOBE LOBS LOCH LOCI LOCK LOCO LODE LOFT LOGE LOGO LOGS LOGY LOIN LOLL LONE LONG
LOOK LOOM LOON LOOP LOOS LOOT LOPE LOPS LORD LORE LORN LOSE LOSS LOST LOTH LOTS LOUD LOUT LOVE LOWS
LUAU LUBE LUCK LUFF LUGE LUGS LULL LUMP LUNG LURE LURK LUSH LUST LUTE LYNX LYRE MACE MACS MADE MAGE
MAGS MAID MAIL MAIM MAIN MAKE MALE MALL MALT MAMA MANE MANS MANY MAPS MARE MARK MARL MARS MART MASH
MASK MASS MAST MATE MATH MATS MAUL MAWS MAYO MAZE MAZY MEAD MEAL MEAN MEAT MEEK MEET MEGA MELD MELT
MEME MEMO MEND MENU MEOW MERE MESA MESH MESS META METE MEWL MEWS MICA MICE MICS MIEN MIFF MIKE MILD
MILE MILK MILL MILT MIME MIND MINE MINI MINK MINT MINX MIRE MIRY MISO MISS MIST MITE MITT MOAN MOAS
MOAT MOBS MOCK MODE MODS MOIL MOLD MOLE MOLL MOLT MOMS MONK MONO MOOD MOON MOOR MOOS MOOT MOPE MOPS
MORE MORN MOSH MOSS MOST MOTE MOTH MOTS MOVE MOWN MOWS MUCH MUCK MUFF MUGS MULE MULL MUMS MUON MURK
MUSE MUSH MUSK MUSS MUST MUTE MUTT MYNA MYTH NAAN NABS NADA NAFF NAGS NAIL NAME NANA NANS NAPE NAPS
NARK NARY NAVE NAVY NAYS NEAP NEAR NEAT NECK NEED NEON NERD NEST NETS NEWS NEWT NEXT NIBS NICE NICK
NIGH NINE NIPS NITS NOBS NOCK NODE NODS NOEL NOES NOIR NONE NOOK NOON NOPE NORI NORM NOSE NOSH NOSY
NOTE NOUN NOVA NUBS NUDE NUKE NULL NUMB NUNS NUTS OAFS OAKS OAKY OARS OAST OATH OATS OBEY OBIS OBIT
OBOE ODDS ODES ODOR OFFS OGEE OGLE OGRE OHMS OILS OILY OINK OKAY OKRA OLEO OLIO OMEN OMIT ONCE ONES
ONLY ONTO ONUS ONYX OOHS OOPS OOZE OOZY OPAL OPEN OPTS ORAL ORBS ORCA ORCS ORES ORYX ORZO OUCH OURS
OUST OUTS OUZO OVAL OVEN OVER OWED OWES OWLS OWNS OXEN PACE PACK PACT PADS PAGE PAID PAIL PAIN PAIR
PALE PALL PALM PALS PANE PANG PANS PANT PAPA PAPS PARE PARK PARS PART PASS PAST PATE PATH PATS PAVE
PAWL PAWN PAWS PAYS PEAK PEAL PEAR PEAS PEAT PECK PECS PEED PEEK PEEL PEEP PEER PEES PEGS PEKE PELF
PELT PEND PENS PENT PEON PEPS PERK PERM PERP PERT PESO PEST PETS PEWS PFFT PHEW PICA PICK PIED PIER
PIES PIGS PIKE PILE PILL PINE PING PINK PINS PINT PIPE PIPS PISH PITA PITH PITS PITY PIXY PLAN PLAT
PLAY PLEA PLEB PLOD PLOP PLOT PLOW PLOY PLUG PLUM PLUS POCK PODS POEM POET POKE POKY POLE POLL POLO
POMP POND PONE PONG PONY POOL POOP POOR POPS PORE PORK PORT POSE POSH POST POSY POTS POUR POUT PRAM
PRAT PRAY PREP PREY PRIG PRIM PROD PROF PROM PROP PROS PROW PSST PUBS PUCE PUCK PUFF PUGS PUKE PULE
PULL PULP PUMA PUMP PUNK PUNS PUNT PUNY PUPA PUPS PURE PURL PURR PUSH PUTS PUTT PYRE QUAD QUAY QUID
QUIP QUIT QUIZ RACE RACK RACY RADS RAFT RAGA RAGE RAGS RAID RAIL RAIN RAJA RAKE RAMP RAMS RAND RANG
RANI RANK RANT RAPS RAPT RARE RASH RASP RATE RATS RAVE RAYS RAZE RAZZ READ REAL REAM REAP REAR REDO
REDS REED REEF REEK REEL REFS REGS REIN RELY REND RENT REPO REPS REST REVS RHEA RHOS RIAL RIBS RICE
RICH RICK RIDE RIDS RIFE RIFF RIFT RIGS RILE RILL RIME RIMS RIMY RIND RING RINK RIOT RIPE RIPS RISE
RISK RITE ROAD ROAM ROAN ROAR ROBE ROBS ROCK ROCS RODE RODS ROES ROIL ROLE ROLL ROMP ROOD ROOF ROOK
ROOM ROOT ROPE ROPY ROSE ROSY ROTA ROTE ROTI ROTS ROUT ROVE ROWS RUBE RUBS RUBY RUCK RUDE RUED RUES
RUFF RUGS RUIN RULE RUMP RUMS RUNE RUNG RUNS RUNT RUSE RUSH RUSK RUST RUTS RYES SACK SACS SAFE SAGA
SAGE SAGO SAGS SAID SAIL SAKE SALE SALT SAME SAND SANE SANG SANK SANS SAPS SARI SASH SASS SATE SAVE
SAWN SAWS SAYS SCAB SCAD SCAM SCAN SCAR SCAT SCOW SCRY SCUD SCUM SEAL SEAM SEAR SEAS SEAT SECT SEED
SEEK SEEM SEEN SEEP SEER SEES SELF SELL SEMI SEND SENT SERA SERE SERF SETS SETT SEWN SEWS SHAG SHAH
SHAM SHED SHIM SHIN SHIP SHIV SHOD SHOE SHOO SHOP SHOT SHOW SHUN SHUT SIBS SICK SICS SIDE SIFT SIGH
SIGN SILK SILL SILO SILT SINE SING SINK SINS SIPS SIRE SIRS SITE SITS SIZE SKEW SKID SKIM SKIN SKIP
SKIS SKIT SKUA SLAB SLAG SLAM SLAP SLAT SLAW SLAY SLED SLEW SLID SLIM SLIP SLIT SLOB SLOE SLOG SLOP
SLOT SLOW SLUE SLUG SLUM SLUR SMOG SMUG SMUT SNAG SNAP SNIP SNIT SNOB SNOG SNOT SNOW SNUB SNUG SOAK
SOAP SOAR SOBS SOCK SODA SODS SOFA SOFT SOIL SOLD SOLE SOLO SOLS SOME SONG SONS SOON SOOT SOPS SORE
SORT SOTS SOUK SOUL SOUP SOUR SOWN SOWS SOYA SPAM SPAN SPAR SPAS SPAT SPAY SPEC SPED SPEW SPIN SPIT
SPIV SPOT SPRY SPUD SPUN SPUR STAB STAG STAR STAT STAY STEM STEP STET STEW STIR STOA STOP STOW STUB
STUD STUN SUBS SUCH SUCK SUDS SUED SUER SUES SUET SUIT SULK SUMO SUMP SUMS SUNG SUNK SUNS SUPS SURD
SURE SURF SWAB SWAG SWAM SWAN SWAP SWAT SWAY SWIG SWIM SWOT SWUM SYNC TABS TACK TACO TACT TADS TAGS
TAIL TAKE TALC TALE TALK TALL TAME TAMP TAMS TANG TANK TANS TAPA TAPE TAPS TARE TARN TARO TARP TARS
TART TASE TASK TATS TAUT TAXA TAXI TEAK TEAL TEAM TEAR TEAS TEAT TECH TEED TEEM TEEN TEES TELL TEMP
TEND TENS TENT TERM TERN TEST TEXT THAN THAT THAW THEE THEM THEN THEW THEY THIN THIS THOU THRU THUD
THUG THUS TICK TICS TIDE TIDY TIED TIER TIES TIFF TIKE TIKI TILE TILL TILT TIME TINE TING TINS TINT
TINY TIPI TIPS TIRE TIRO TOAD TOED TOES TOFF TOFU TOGA TOGS TOIL TOLD TOLE TOLL TOMB TOME TOMS TONE
TONG TONS TOOK TOOL TOON TOOT TOPS TORE TORI TORN TORS TORT TOSH TOSS TOTE TOTS TOUR TOUT TOWN TOWS
TOYS TRAD TRAM TRAP TRAY TREE TREK TRET TREY TRIE TRIG TRIM TRIO TRIP TROD TROT TRUE TSAR TUBA TUBE
TUBS TUCK TUFT TUGS TUNA TUNE TUNS TURF TURN TUSH TUSK TUTS TUTU TWAS TWEE TWIG TWIN TWIT TWOS TYKE
TYPE TYPO TYRE TYRO UDON UGLY ULNA UNDO UNIT UNTO UPON UREA URGE URNS USED USER USES VAIN VALE VAMP
VANE VANS VAPE VARY VASE VAST VATS VEAL VEER VEIL VEIN VELD VEND VENT VERB VERY VEST VETO VETS VIAL
VIBE VICE VIED VIES VIEW VILE VINE VINO VINY VIOL VISA VISE VLOG VOID VOLE VOLT VOTE VOWS WADE WADI
WADS WAFT WAGE WAGS WAIF WAIL WAIN WAIT WAKE WALE WALK WALL WAND WANE WANT WARD WARE WARM WARN WARP
WARS WART WARY WASH WASP WAST WATT WAVE WAVY WAXY WAYS WEAK WEAL WEAN WEAR WEBS WEDS WEED WEEK WEEP
WEES WEFT WEIR WELD WELL WELT WEND WENT WEPT WERE WERT WEST WETS WHAM WHAT WHEN WHET WHEW WHEY WHIM
WHIP WHIR WHIT WHIZ WHOA WHOM WICK WIDE WIFE WIGS WIKI WILD WILE WILL WILT WILY WIMP WIND WINE WING
WINK WINS WIPE WIRE WIRY WISE WISH WISP WIST WITH WITS WOAD WOES WOKE WOKS WOLD WOLF WOMB WONK WONT
WOOD WOOF WOOL WOOS WORD WORE WORK WORM WORN WORT WOVE WOWS WRAP WREN WRIT YAKS YAMS YANG YANK YAPS
YARD YARN YAWL YAWN YAWS YEAH YEAR YEAS YELL YELP YENS YETI YEWS YIPS YOBS YOGA YOGI YOKE YOLK YORE
YOUR YOWL YULE YURT ZAGS ZANY ZAPS ZEAL ZEDS ZERO ZEST ZETA ZIGS ZINC ZINE ZING ZIPS ZITS ZONE ZOOM
ZOOS

ABACK ABAFT ABASE ABASH ABATE ABBEY ABBOT ABEAM ABETS ABHOR ABIDE ABLER ABODE ABORT ABOUT ABOVE
ABUSE ABUTS ABUZZ ABYSS ACHED ACHES ACIDS ACORN ACRES ACRID ACTED ACTOR ACUTE ADAGE ADAPT ADDED
ADDER ADDLE ADEPT ADIEU ADIOS ADMIN ADMIT ADOBE ADOPT ADORE ADORN ADULT AEGIS AEONS AFFIX AFIRE
AFOOT AFORE AFOUL AFTER AGAIN AGAPE AGATE AGENT AGILE AGING AGLOW AGONY AGREE AHEAD AIDED AIDES
AILED AIMED AIRED AISLE ALARM ALBUM ALDER ALERT ALGAE ALGAL ALIAS ALIBI ALIEN ALIGN ALIKE ALIVE
ALLAY ALLEY ALLOT ALLOW ALLOY ALOES ALOFT ALOHA ALONE ALONG ALOOF ALOUD ALPHA ALTAR ALTER ALTOS
ALUMS AMASS AMAZE AMBER AMBIT AMBLE AMEND AMENS AMIGO AMINO AMISS AMITY AMONG AMOUR AMPLE AMPLY
AMUSE ANGEL ANGER ANGLE ANGRY ANGST ANIME ANION ANISE ANKLE ANNEX ANNOY ANNUL ANODE ANTES ANTIC
ANTSY ANVIL AORTA APACE APART APHID APING APNEA APPLE APPLY APRON APSES APTLY ARBOR ARCED ARDOR
AREAS ARENA ARGON ARGOT ARGUE ARIAS ARISE ARMED ARMOR AROMA AROSE ARRAS ARRAY ARROW ARSON ARTSY
ASCOT ASHEN ASHES ASIDE ASKED ASKEW ASPEN ASPIC ASSAY ASSET ASTER ASTIR ATLAS ATOLL ATOMS ATONE
ATTAR ATTIC AUDIO AUDIT AUGER AUGHT AUGUR AUNTS AUNTY AURAL AURAS AUTOS AVAIL AVERS AVERT AVIAN
AVOID AVOWS AWAIT AWAKE AWARD AWARE AWASH AWFUL AWING AWOKE AXIAL AXING AXIOM AXLES AXONS AZURE
BABES BACKS BACON BADGE BADLY BAGEL BAGGY BAILS BAIRN BAITS BAIZE BAKED BAKER BAKES BALED BALER
BALES BALKS BALLS BALMS BALMY BALSA BANAL BANDS BANDY BANES BANGS BANJO BANKS BARBS BARDS BARED
BARER BARES BARGE BARKS BARNS BARON BASAL BASED BASER BASES BASIC BASIL BASIN BASIS BASKS BASTE
BATCH BATED BATES BATHE BATHS BATIK BATON BATTY BAUDS BAWDY BAWLS BAYED BAYOU BEACH BEADS BEADY
BEAKS BEAMS BEANS BEARD BEARS BEAST BEATS BEAUS BEAUT BEBOP BECKS BEECH BEEFS BEEFY BEEPS BEERS
BEERY BEETS BEFIT BEFOG BEGAN BEGAT BEGET BEGIN BEGOT BEGUN BEIGE BEING BELAY BELCH BELIE BELLE
BELLS BELLY BELOW BELTS BENCH BENDS BENTO BENTS BERET BERGS BERMS BERRY BERTH BERYL BESET BESOM
BESOT BESTS BETAS BETEL BEVEL BEZEL BIBLE BICEP BIDDY BIDED BIDES BIDET BIERS BIGHT BIGOT BIKED
BIKER BIKES BILGE BILKS BILLS BILLY BINDS BINGE BINGO BIOME BIPED BIRCH BIRDS BIRTH BISON BITER
BITES BITTY BLABS BLACK BLADE BLAME BLAND BLANK BLARE BLASE BLAST BLATS BLAZE BLEAK BLEAT BLEED
BLEEP BLEND BLESS BLEST BLIMP BLIND BLING BLINK BLIPS BLISS BLITZ BLOAT BLOBS BLOCK BLOCS BLOGS
BLOKE BLOND BLOOD BLOOM BLOTS BLOWN BLOWS BLOWY BLUER BLUES BLUFF BLUNT BLURB BLURS BLURT BLUSH
BOARD BOARS BOAST BOATS BOBBY BODED BODES BODGE BOGEY BOGGY BOGUS BOILS BOLAS BOLES BOLLS BOLTS
BOLUS BOMBS BONDS BONED BONES BONGO BONGS BONKS BONNY BONUS BOOBY BOOED BOOKS BOOMS BOONS BOORS
BOOST BOOTH BOOTS BOOTY BOOZE BOOZY BORAX BORED BORER BORES BORNE BORON BOSOM BOSON BOSSY BOSUN
BOTCH BOUGH BOULE BOUND BOUTS BOWED BOWEL BOWER BOWLS BOXED BOXER BOXES BOZOS BRACE BRACT BRADS
BRAGS BRAID BRAIN BRAKE BRAND BRANS BRASH BRASS BRATS BRAVE BRAVO BRAWL BRAWN BRAYS BREAD BREAK
BREAM BREED BREWS BRIAR BRIBE BRICK BRIDE BRIEF BRIER BRIES BRIGS BRILL BRIMS BRINE BRING BRINK
BRINY BRISK BROAD BROIL BROKE BRONC BROOD BROOK BROOM BROTH BROWN BROWS BRUIN BRUNT BRUSH BRUTE
BUCKS BUDDY BUDGE BUFFS BUGGY BUGLE BUILD BUILT BULBS BULGE BULGY BULKS BULKY BULLS BULLY BUMPS
BUMPY BUNCH BUNGS BUNKS BUNNY BUNTS BUOYS BURGS BURLS BURLY BURNS BURNT BURPS BURRO BURRS BURST
BUSED BUSES BUSHY BUSTS BUTCH BUTTE BUTTS BUXOM BUYER BYLAW BYRES BYTES BYWAY CABAL CABBY CABIN
CABLE CACAO CACHE CACTI CADDY CADET CADGE CADRE CAFES CAGED CAGES CAGEY CAIRN CAKED CAKES CALLS
CALMS CAMEL CAMEO CAMPS CAMPY CANAL CANDY CANED CANES CANNY CANOE CANON CANST CANTO CANTS CAPED
CAPER CAPES CAPON CARAT CARBS CARDS CARED CARER CARES CARET CARGO CARNY CAROB CAROL CAROM CARPS
CARRY CARTS CARVE CASED CASES CASKS CASTE CASTS CATCH CATER CATTY CAULK CAUSE CAVED CAVES CAVIL
CAWED CEASE CEDAR CEDED CEDES CELLI CELLO CELLS CENTS CHAFE CHAFF CHAIN CHAIR CHALK CHAMP CHANT
CHAOS CHAPS CHARD CHARM CHARS CHART CHARY CHASE CHASM CHATS CHEAP CHEAT CHECK CHEEK CHEEP CHEER
CHEFS CHERT CHESS CHEST CHEWS CHEWY CHICK CHIDE CHIEF CHILD CHILE CHILI CHILL CHIME CHIMP CHINA
CHINO CHINS CHIPS CHIRP CHITS CHIVE CHOCK CHOIR CHOKE CHOMP CHOPS CHORD CHORE CHOSE CHOWS CHUCK
CHUFF CHUGS CHUMP CHUMS CHUNK CHURL CHURN CHUTE CIDER CIGAR CINCH CIRCA CITED CITES CIVET CIVIC
CIVIL CLACK CLAIM CLAMP CLAMS CLANG CLANK CLANS CLAPS CLASH CLASP CLASS CLAWS CLAYS CLEAN CLEAR
CLEAT CLEFS CLEFT CLERK CLICK CLIFF CLIMB CLIME CLING CLINK CLIPS CLOAK CLOCK CLODS CLOGS CLOMP
CLONE CLOPS CLOSE CLOTH CLOTS CLOUD CLOUT CLOVE CLOWN CLOYS CLUBS CLUCK CLUED CLUES CLUMP CLUNG
CLUNK COACH COALS COAST COATS COBRA COCCI COCKY COCOA CODAS CODEC CODED CODER CODES CODEX COEDS
COIFS COILS COINS COLAS COLDS COLIC COLON COLOR COLTS COMAS COMBO COMBS COMER COMES COMET COMFY
COMIC COMMA CONCH CONDO CONED CONES CONGA CONIC CONKS COOED COOKS COOLS COOPS COOTS COPED COPES
COPSE CORAL CORDS CORED CORER CORES CORGI CORKS CORMS CORNS CORNY CORPS COSTS COTES COUCH COUGH
COULD COUNT COUPE COUPS COURT COVEN COVER COVES COVET COVEY COWED COWER COWLS COYLY CRABS CRACK
CRAFT CRAGS CRAMP CRAMS CRANE CRANK CRAPE CRASH CRASS CRATE CRAVE CRAWL CRAWS CRAZE CRAZY CREAK
CREAM CREDO CREED CREEK CREEL CREEP CREME CREPE CREPT CRESS CREST CREWS CRIBS CRICK CRIED CRIER
CRIES CRIME CRIMP CRISP CROAK CROCK CROCS CROFT CRONE CRONY CROOK CROON CROPS CROSS CROUP CROWD
CROWN CROWS CRUDE CRUEL CRUET CRUMB CRUSH CRUST CRYPT CUBBY CUBED CUBES CUBIC CUBIT CUFFS CULLS
CULTS CUMIN CUPID CUPPA CURBS CURDS CURED CURER CURES CURIE CURIO CURLS CURLY CURRY CURSE CURVE
CURVY CUSHY CUSPS CUTER CUTIE CYCLE CYNIC CYSTS CZARS DACHA DADDY DAFFY DAILY DAIRY DAISY DALES
DALLY DAMES DAMNS DAMPS DANCE DANDY DARED DARES DARKS DARNS DARTS DATED DATES DATUM DAUBS DAUNT
DAWNS DAZED DAZES DEALS DEALT DEANS DEARS DEATH DEBAR DEBIT DEBTS DEBUG DEBUT DECAF DECAL DECAY
DECKS DECOR DECOY DECRY DEEDS DEEMS DEEPS DEFER DEFOG DEICE DEIFY DEIGN DEISM DEIST DEITY DELAY
DELIS DELLS DELTA DELVE DEMON DEMOS DEMUR DENIM DENSE DENTS DEPOT DEPTH DERBY DERMA DESKS DETER
DETOX DEUCE DEVIL DIALS DIARY DICED DICER DICES DICEY DICTA DIETS DIGIT DIKES DILLS DIMER DIMES
DIMLY DINAR DINED DINER DINES DINGO DINGS DINGY DINKY DINTS DIODE DIRER DIRGE DIRKS DIRTY DISCO
DISCS DISKS DITCH DITTO DITTY DIVAN DIVAS DIVED DIVER DIVES DIVOT DIVVY DIZZY DOCKS DODGE DODGY
DODOS DOERS DOFFS DOGES DOGGY DOGMA DOILY DOING DOLED DOLES DOLLS DOLLY DOLOR DOLTS DOMED DOMES
DONOR DONUT DOOMS DOORS DOPED DOPES DOPEY DORKS DORKY DORMS DOSED DOSES DOTED DOTES DOTTY DOUBT
DOUGH DOUSE DOVES DOWDY DOWEL DOWER DOWNS DOWNY DOWRY DOWSE DOYEN DOZED DOZEN DOZER DOZES DRABS
DRAFT DRAGS DRAIN DRAKE DRAMA DRAMS DRANK DRAPE DRAWL DRAWN DRAWS DRAYS DREAD DREAM DREAR DREGS
DRESS DRIED DRIER DRIES DRIFT DRILL DRILY DRINK DRIPS DRIVE DROID DROLL DRONE DROOL DROOP DROPS
DROSS DROVE DROWN DRUBS DRUGS DRUID DRUMS DRUNK DRYAD DRYER DRYLY DUCAL DUCAT DUCHY DUCKS DUCKY
DUCTS DUDES DUELS DUETS DUFFS DUKES DULLS DULLY DUMMY DUMPS DUMPY DUNCE DUNES DUNGS DUNKS DUPED
DUPES DUSKS DUSKY DUSTS DUSTY DUVET DWARF DWEEB DWELL DWELT DYADS DYERS DYING DYNES EAGER EAGLE
EARED EARLS EARLY EARNS EARTH EASED EASEL EASES EATEN EATER EAVES EBBED EBONY ECLAT EDEMA EDGED
EDGER EDGES EDICT EDIFY EDITS EERIE EGGED EGRET EIDER EIGHT EJECT EKING ELAND ELATE ELBOW ELDER
ELECT ELEGY ELFIN ELIDE ELITE ELOPE ELUDE ELVEN ELVES EMAIL EMBED EMBER EMCEE EMEND EMERY EMIRS
EMITS EMOJI EMOTE EMPTY ENACT ENDED ENDOW ENEMY ENJOY ENNUI ENROL ENSUE ENTER ENTRY ENVOY EPEES
EPICS EPOCH EPOXY EQUAL EQUIP ERASE ERECT ERNES ERODE ERRED ERROR ERUCT ERUPT ESSAY ESTER ETHER
ETHIC ETHOS ETUDE EUROS EVADE EVENS EVENT EVERY EVICT EVILS EVOKE EWERS EXACT EXALT EXAMS EXCEL
EXECS EXERT EXILE EXIST EXITS EXPAT EXPEL EXPOS EXTOL EXTRA EXUDE EXULT EYING EYRIE FABLE FACED
FACES FACET FACTS FADED FADES FAERY FAILS FAINT FAIRS FAIRY FAITH FAKED FAKER FAKES FAKIR FALLS
FALSE FAMED FANCY FANGS FARAD FARCE FARED FARES FARMS FASTS FATAL FATED FATES FATTY FAULT FAUNA
FAUNS FAVOR FAWNS FAXED FAXES FAZED FAZES FEARS FEAST FEATS FEEDS FEELS FEIGN FEINT FELLA FELLS
FELON FELTS FEMUR FENCE FENDS FERAL FERNS FERNY FERRY FESTS FETAL FETCH FETED FETES FETID FETUS
FEUDS FEVER FEWER FIATS FIBER FIBRE FICUS FIEFS FIELD FIEND FIERY FIFES FIFTH FIFTY FIGHT FILCH
FILED FILER FILES FILET FILLS FILLY FILMS FILMY FILTH FINAL FINCH FINDS FINED FINER FINES FINIS
FINKS FINNY FIORD FIRED FIRER FIRES FIRMS FIRST FIRTH FISHY FISTS FIVER FIVES FIXED FIXER FIXES
FIZZY FJORD FLACK FLAGS FLAIL FLAIR FLAKE FLAKY FLAME FLANK FLANS FLAPS FLARE FLASH FLASK FLATS
FLAWS FLAYS FLEAS FLECK FLEES FLEET FLESH FLICK FLIED FLIER FLIES FLING FLINT FLIPS FLIRT FLITS
FLOAT FLOCK FLOES FLOGS FLOOD FLOOR FLOPS FLORA FLOSS FLOUR FLOUT FLOWN FLOWS FLUBS FLUES FLUFF
FLUID FLUKE FLUKY FLUME FLUNG FLUNK FLUSH FLUTE FLYER FOALS FOAMS FOAMY FOCAL FOCUS FOGEY FOGGY
FOILS FOIST FOLDS FOLIO FOLKS FOLLY FONTS FOODS FOOLS FOOTS FORAY FORCE FORDS FORGE FORGO FORKS
FORMS FORTE FORTH FORTS FORTY FORUM FOULS FOUND FOUNT FOURS FOWLS FOXED FOXES FOYER FRAIL FRAME
FRANC FRANK FRATS FRAUD FRAYS FREAK FREED FREER FREES FRESH FRETS FRIAR FRIED FRIER FRIES FRILL
FRISK FRITZ FRIZZ FROCK FROGS FROND FRONT FROST FROTH FROWN FROZE FRUIT FRUMP FRYER FUDGE FUELS
FUGUE FULLS FULLY FUMED FUMES FUNDS FUNGI FUNKS FUNKY FUNNY FURLS FUROR FURRY FURZE FUSED FUSES
FUSSY FUSTY FUTON FUZZY GABBY GABLE GAFFE GAFFS GAGES GAILY GAINS GAITS GALAS GALES GALLS GAMED
GAMER GAMES GAMEY GAMMA GAMUT GANGS GAOLS GAPED GAPER GAPES GARBS GASES GASPS GASSY GATED GATES
GATOR GAUDY GAUGE GAUNT GAUSS GAUZE GAUZY GAVEL GAWKS GAWKY GAWPS GAZED GAZER GAZES GEARS GECKO
GEEKS GEEKY GEESE GELDS GELID GENES GENIE GENRE GENTS GENUS GEODE GERMS GETUP GHOST GHOUL GIANT
GIBED GIBES GIDDY GIFTS GILDS GILLS GILTS GIRDS GIRLS GIRLY GIRTH GISMO GIVEN GIVER GIVES GIZMO
GLADE GLAND GLARE GLASS GLAZE GLEAM GLEAN GLEBE GLENS GLIDE GLINT GLITZ GLOAT GLOBE GLOBS GLOOM
GLOPS GLORY GLOSS GLOVE GLOWS GLUED GLUES GLUEY GLUGS GLUTS GLYPH GNARL GNASH GNATS GNAWS GNOME
GOADS GOALS GOATS GODLY GOERS GOFER GOING GOLDS GOLEM GOLFS GOLLY GONER GONGS GONNA GOODS GOODY
GOOEY GOOFS GOOFY GOONS GOOPS GOOPY GOOSE GORED GORES GORGE GORSE GOTHS GOTTA GOUDA GOUGE GOURD
GOUTY GOWNS GRABS GRACE GRADE GRADS GRAFT GRAIL GRAIN GRAMS GRAND GRANS GRANT GRAPE GRAPH GRASP
GRASS GRATE GRAVE GRAVY GRAYS GRAZE GREAT GREBE GREED GREEN GREET GREYS GRIDS GRIEF GRIFT GRILL
GRIME GRIMY GRIND GRINS GRIPE GRIPS GRIST GRITS GROAN GROAT GROIN GROOM GROPE GROSS GROUP GROUT
GROVE GROWL GROWN GROWS GRUBS GRUEL GRUFF GRUMP GRUNT GUANO GUARD GUAVA GUESS GUEST GUIDE GUILD
GUILE GUILT GUISE GULCH GULFS GULLS GULLY GULPS GUMBO GUMMY GUNKY GUPPY GURUS GUSHY GUSTO GUSTS
GUSTY GUTSY GYRES GYROS HABIT HACKS HAFTS HAIKU HAILS HAIRS HAIRY HAKES HALAL HALED HALLS HALON
HALOS HALTS HALVE HAMMY HANDS HANDY HANGS HANKS HAPPY HARDY HARED HAREM HARES HARKS HARMS HARPS
HARPY HARRY HARSH HARTS HASPS HASTE HASTY HATCH HATED HATER HATES HAULS HAUNT HAVEN HAVES HAVOC
HAWED HAWKS HAZED HAZEL HAZES HEADS HEADY HEALS HEAPS HEARD HEARS HEART HEATH HEATS HEAVE HEAVY
HEDGE HEEDS HEELS HEFTS HEFTY HEIRS HEIST HELIX HELLO HELLS HELMS HELOT HELPS HENCE HENNA HERBS
HERDS HERON HERTZ HEWED HEWER HEXED HEXES HIDER HIDES HIGHS HIGHT HIKED HIKER HIKES HILLS HILLY
HILTS HINDS HINGE HINTS HIPPO HIPPY HIRED HIRER HIRES HITCH HIVED HIVES HOARD HOARY HOBBY HOBOS
HOCKS HOERS HOGAN HOIST HOKEY HOKUM HOLDS HOLED HOLES HOLEY HOLLY HOMED HOMER HOMES HOMEY HONED
HONES HONEY HONKS HONOR HOOCH HOODS HOOEY HOOFS HOOKS HOOKY HOOPS HOOTS HOPED HOPES HORDE HORNS
HORSE HORSY HOSED HOSES HOSTA HOSTS HOTEL HOTLY HOUND HOURS HOUSE HOVEL HOVER HOWDY HOWLS HUBBY
HUFFS HUFFY HUGER HULAS HULKS HULLS HUMAN HUMID HUMOR HUMPH HUMPS HUMUS HUNCH HUNKS HUNKY HUNTS
HURLS HURRY HURTS HUSKS HUSKY HUTCH HYDRA HYDRO HYENA HYMNS HYPED HYPER HYPES IAMBS ICERS ICHOR
ICIER ICILY ICING ICONS IDEAL IDEAS IDIOM IDIOT IDLED IDLER IDLES IDOLS IDYLL IGLOO IMAGE IMAGO
IMBED IMBUE IMPEL IMPLY INANE INAPT INBOX INCUR INDEX INDIE INEPT INERT INFER INGOT INKED INKER
INLAY INLET INNER INPUT INSET INTER INTRO INURE IONIC IOTAS IRATE IRKED IRONS IRONY ISLES ISLET
ISSUE ITCHY ITEMS IVIED IVIES IVORY JACKS JADED JADES JAILS JAMBS JAPES JAUNT JAVAS JAWED JAZZY
JEANS JEEPS JEERS JELLS JELLY JERKS JERKY JESTS JETTY JEWEL JIBED JIBES JIFFY JILTS JIVED JIVES
JOCKS JOEYS JOINS JOINT JOIST JOKED JOKER JOKES JOLLY JOLTS JOULE JOUST JOWLS JOWLY JUDGE JUICE
JUICY JULEP JUMBO JUMPS JUMPY JUNCO JUNKS JUNKY JUNTA JUROR KABOB KALES KAPOK KAPUT KARAT KARMA
KARTS KAYAK KAZOO KEBAB KEELS KEENS KEEPS KELPS KERBS KERNS KETCH KEYED KHAKI KICKS KIDDO KILLS
KILNS KILOS KILTS KINDA KINDS KINGS KINKS KINKY KIOSK KITED KITES KITTY KIWIS KLUTZ KNACK KNAVE
KNEAD KNEED KNEEL KNEES KNELL KNELT KNIFE KNITS KNOBS KNOCK KNOLL KNOTS KNOWN KNOWS KNURL KOALA
KOANS KOOKS KOOKY KRILL KRONA KRONE KUDOS KUDZU LABEL LABOR LACED LACER LACES LACKS LADED LADEN
LADES LADLE LAGER LAIRD LAIRS LAITY LAKER LAKES LAMAS LAMBS LAMED LAMER LAMES LAMPS LANCE LANDS
LANES LANKY LAPEL LAPSE LARCH LARDS LARGE LARGO LARKS LARKY LARVA LASED LASER LASSO LASTS LATCH
LATER LATEX LATHE LATHS LATTE LAUDS LAUGH LAVAS LAVES LAWNS LAXER LAXLY LAYER LAYUP LAZED LAZES
LEACH LEADS LEAFS LEAFY LEAKS LEAKY LEANS LEANT LEAPS LEAPT LEARN LEASE LEASH LEAST LEAVE LEDGE
LEECH LEEKS LEERS LEERY LEFTS LEFTY LEGAL LEGGY LEGIT LEMMA LEMON LEMUR LENDS LENTO LEPER LETUP
LEVEE LEVEL LEVER LIARS LIBEL LICKS LIDOS LIEGE LIENS LIFER LIFTS LIGHT LIKED LIKEN LIKES LILAC
LILTS LIMBO LIMBS LIMED LIMES LIMIT LIMNS LIMOS LIMPS LINED LINEN LINER LINES LINGO LINKS LINTS
LIONS LIPID LIRAS LISLE LISPS LISTS LITER LITHE LITRE LIVED LIVEN LIVER LIVES LIVID LLAMA LOADS
LOAFS LOAMS LOAMY LOANS LOATH LOBAR LOBBY LOBED LOBES LOCAL LOCHS LOCKS LOCUS LODES LODGE LOESS
LOFTS LOFTY LOGES LOGIC LOGIN LOGON LOGOS LOINS LOLLS LOLLY LONER LONGS LOOFA LOOKS LOOMS LOONS
LOONY LOOPS LOOPY LOOSE LOOTS LOPED LOPES LORDS LORIS LORRY LOSER LOSES LOSSY LOTTO LOTUS LOUSE
LOUSY LOUTS LOVED LOVER LOVES LOWED LOWER LOWLY LOYAL LUAUS LUBES LUCID LUCKY LUCRE LUFFS LUGES
LULLS LUMEN LUMPS LUMPY LUNAR LUNCH LUNGE LUNGS LUPIN LUPUS LURCH LURED LURES LURID LURKS LUSTS
LUSTY LUTES LYING LYMPH LYRES LYRIC MACAW MACES MACHO MACRO MADAM MADLY MAFIA MAGES MAGIC MAGMA
MAGUS MAIDS MAILS MAIMS MAINS MAIZE MAJOR MAKER MAKES MALES MALLS MALTS MALTY MAMAS MAMBA MAMBO
MAMMA MANED MANES MANGA MANGE MANGO MANGY MANIA MANIC MANKY MANLY MANNA MANOR MANSE MANTA MAPLE
MARCH MARES MARKS MARLS MARRY MARSH MARTS MASER MASKS MASON MASTS MATCH MATED MATER MATES MATEY
MATHS MATTE MAULS MAUVE MAVEN MAXIM MAYBE MAYOR MAZES MEADS MEALS MEALY MEANS MEANT MEANY MEATS
MEATY MECCA MEDAL MEDIA MEDIC MEETS MELDS MELEE MELON MELTS MEMES MEMOS MENDS MENUS MEOWS MERCH
MERCY MERGE MERIT MERLE MERRY MESAS MESSY METAL METED METER METES METHS METRE METRO MEWED MEWLS
MEZZO MICRO MIDGE MIDST MIENS MIFFS MIGHT MIKES MILES MILKS MILKY MILLS MIMED MIMES MIMIC MINCE
MINDS MINED MINER MINES MINIM MINIS MINKS MINOR MINTS MINTY MINUS MIRED MIRES MIRTH MISER MISSY
MISTS MISTY MITER MITES MITRE MITTS MIXED MIXER MIXES MIXUP MOANS MOATS MOCHA MOCKS MODAL MODEL
MODEM MODES MOGUL MOIRE MOIST MOLAR MOLDS MOLDY MOLES MOLLS MOLLY MOLTS MOMMA MOMMY MONEY MONKS
MONTH MOOCH MOODS MOODY MOOED MOONS MOONY MOORS MOOSE MOOTS MOPED MOPER MOPES MOPEY MORAL MORAY
MOREL MORES MORNS MORON MORPH MOSEY MOSSY MOTEL MOTES MOTET MOTHS MOTIF MOTOR MOTTO MOULD MOULT
MOUND MOUNT MOURN MOUSE MOUSY MOUTH MOVED MOVER MOVES MOVIE MOWED MOWER MOXIE MUCKS MUCKY MUCUS
MUDDY MUFFS MUGGY MULCH MULES MULLS MUMMY MUMPS MUNCH MUONS MURAL MURKY MUSED MUSES MUSHY MUSIC
MUSKS MUSKY MUSTS MUSTY MUTED MUTER MUTES MUTTS MYNAH MYRRH MYTHS NABOB NACHO NACRE NADIR NAIAD
NAILS NAIVE NAKED NAMED NAMER NAMES NANNY NAPES NAPPY NASAL NASTY NATAL NATCH NATTY NAVAL NAVEL
NAVES NEARS NEATH NECKS NEEDS NEEDY NEIGH NEONS NERDS NERDY NERVE NERVY NESTS NEVER NEWER NEWLY
NEWSY NEWTS NEXUS NICER NICHE NICKS NIECE NIFTY NIGHT NINES NINJA NINNY NINTH NIPPY NITER NITRE
NITRO NIXED NOBLE NOBLY NODAL NODES NOHOW NOISE NOISY NOMAD NONCE NOOKS NOONS NOOSE NORMS NORTH
NOSED NOSES NOSEY NOTCH NOTED NOTES NOUNS NOVAS NOVEL NOWAY NUDES NUDGE NUKED NUKES NULLS NUMBS
NURSE NUTTY NYLON NYMPH OAKEN OAKUM OARED OASES OASIS OATEN OATER OATHS OBESE OBEYS OBOES OCCUR
OCEAN OCHER OCHRE OCTAD OCTAL OCTET ODDER ODDLY ODIUM ODORS ODOUR OFFAL OFFED OFFER OFTEN OGLED
OGLER OGLES OGRES OILED OILER OINKS OKAPI OKAYS OLDEN OLDER OLDIE OLIVE OMEGA OMENS OMITS ONION
ONSET OOHED OOMPH OOZED OOZES OPALS OPENS OPERA OPINE OPIUM OPTED OPTIC ORALS ORATE ORBIT ORCAS
ORDER ORGAN ORIEL ORRIS OSIER OTHER OTTER OUGHT OUNCE OUSTS OUTDO OUTED OUTER OUTGO OUTRE OVALS
OVARY OVATE OVENS OVERS OVERT OVINE OVOID OVULE OWING OWLET OWNED OWNER OXBOW OXIDE OZONE PACED
PACER PACES PACKS PACTS PADDY PADRE PAEAN PAGAN PAGED PAGER PAGES PAILS PAINS PAINT PAIRS PALED
PALER PALES PALLS PALMS PALSY PANDA PANED PANEL PANES PANGS PANIC PANSY PANTO PANTS PAPAL PAPAS
PAPER PARCH PARED PARER PARES PARKA PARKS PARRY PARSE PARTS PARTY PASHA PASTA PASTE PASTY PATCH
PATER PATES PATHS PATIO PATSY PATTY PAUSE PAVED PAVER PAVES PAWED PAWLS PAWNS PAYEE PAYER PEACE
PEACH PEAKS PEAKY PEALS PEARL PEARS PEATS PEATY PECAN PECKS PEDAL PEEKS PEELS PEEPS PEERS PEEVE
PELTS PENAL PENCE PENDS PENNE PENNY PEONS PEONY PEPPY PERCH PERIL PERKS PERKY PERMS PESKY PESOS
PESTO PESTS PETAL PETER PETIT PETRI PETTY PHASE PHIAL PHONE PHONY PHOTO PIANO PICKS PICKY PICOT
PIECE PIERS PIETY PIGGY PIGMY PIKED PIKER PIKES PILAF PILED PILES PILLS PILOT PINCH PINED PINES
PINEY PINGS PINKS PINKY PINOT PINTO PINTS PINUP PIOUS PIPED PIPER PIPES PIPIT PIQUE PISTE PITAS
PITCH PITHY PITON PIVOT PIXEL PIXIE PIZZA PLACE PLAID PLAIN PLAIT PLANE PLANK PLANS PLANT PLASH
PLATE PLATS PLAYS PLAZA PLEAD PLEAS PLEAT PLEBE PLEBS PLIED PLIER PLIES PLINK PLODS PLONK PLOPS
PLOTS PLOWS PLOYS PLUCK PLUGS PLUMB PLUME PLUMP PLUMS PLUNK PLUSH POACH POCKS PODGY POEMS POESY
POETS POINT POISE POKED POKER POKES POKEY POLAR POLED POLES POLIO POLKA POLLS POLOS POLYP PONDS
PONES PONGS POOCH POOLS POOPS POPPY POPUP PORCH PORED PORES PORKY PORTS POSED POSER POSES POSEY
POSIT POSSE POSTS POTTY POUCH POUND POURS POUTS POUTY POWER PRAMS PRANG PRANK PRATE PRATS PRAWN
PRAYS PREEN PREPS PRESS PREYS PRICE PRICK PRIDE PRIED PRIER PRIES PRIGS PRIMA PRIME PRIMO PRIMP
PRINT PRION PRIOR PRISE PRISM PRIVY PRIZE PROBE PRODS PROFS PROLE PROMO PROMS PRONE PRONG PROOF
PROPS PROSE PROSY PROUD PROVE PROWL PROWS PROXY PRUDE PRUNE PSALM PSHAW PSYCH PUCKS PUDGY PUFFS
PUFFY PUKED PUKES PULED PULLS PULPS PULPY PULSE PUMAS PUMPS PUNCH PUNKS PUNTS PUPAE PUPAL PUPAS
PUPIL PUPPY PUREE PURER PURGE PURLS PURRS PURSE PUSHY PUTTS PUTTY PYGMY PYLON PYRES QUACK QUADS
QUAFF QUAIL QUAKE QUALM QUARK QUART QUASH QUASI QUAYS QUEEN QUEER QUELL QUERN QUERY QUEST QUEUE
QUICK QUIDS QUIET QUIFF QUILL QUILT QUINS QUINT QUIPS QUIRE QUIRK QUITE QUITS QUOIT QUOTA QUOTE
QUOTH RABBI RABID RACED RACER RACES RACKS RADAR RADII RADIO RADIX RADON RAFTS RAGAS RAGED RAGER
RAGES RAIDS RAILS RAINS RAINY RAISE RAITA RAJAH RAJAS RAKED RAKER RAKES RALLY RAMEN RAMPS RANCH
RANDS RANDY RANGE RANGY RANKS RANTS RAPID RARER RASPS RASPY RATED RATER RATES RATIO RATTY RAVED
RAVEL RAVEN RAVER RAVES RAWER RAWLY RAYON RAZED RAZES RAZOR REACH REACT READS READY REALM REALS
REAMS REAPS REARM REARS REBAR REBEL REBID REBUS REBUT REBUY RECAP RECCE RECON RECTO RECUR RECUT
REDID REDLY REDOS REDOX REDUX REDYE REEDS REEDY REEFS REEKS REELS REEVE REFED REFER REFIT REFRY
REGAL REHAB REIFY REIGN REINS REKEY RELAX RELAY RELET RELIC RELIT REMAP REMIT REMIX RENAL RENDS
RENEW RENTS REPAY REPEL REPIN REPLY REPOS REPOT RERAN RERUN RESAT RESAW RESET RESEW RESIN RESIT
RESOW RESTS RETAG RETCH RETIE RETRO RETRY REUSE REVEL REVUE REWED REWET RHEAS RHEUM RHINO RHYME
RIALS RICED RICER RICKS RIDER RIDES RIDGE RIFER RIFFS RIFLE RIFTS RIGHT RIGID RIGOR RILED RILES
RILLS RIMED RIMES RINDS RINGS RINKS RINSE RIOTS RIPEN RIPER RISEN RISER RISES RISKS RISKY RITES
RITZY RIVAL RIVEN RIVER RIVET ROACH ROADS ROAMS ROANS ROARS ROAST ROBED ROBES ROBIN ROBOT ROCKS
ROCKY RODEO ROGER ROGUE ROILS ROILY ROLES ROLLS ROMAN ROMPS RONDO ROODS ROOFS ROOKS ROOMS ROOMY
ROOST ROOTS ROPED ROPER ROPES ROPEY ROSES ROSIN ROTAS ROTOR ROUGE ROUGH ROUND ROUSE ROUST ROUTE
ROUTS ROVED ROVER ROVES ROWAN ROWDY ROWED ROWEL ROWER ROYAL RUBES RUBLE RUCKS RUDDY RUDER RUFFS
RUGBY RUING RUINS RULED RULER RULES RUMBA RUMMY RUMOR RUMPS RUNES RUNGS RUNIC RUNNY RUNTS RUNTY
RUPEE RURAL RUSES RUSKS RUSTS RUSTY RUTTY SABER SABLE SABOT SABRE SACKS SADHU SADLY SAFER SAFES
SAGAS SAGER SAGES SAGGY SAHIB SAILS SAINT SAKES SALAD SALES SALLY SALON SALSA SALTS SALTY SALVE
SALVO SAMBA SANDS SANDY SANER SAPPY SARAN SARGE SARIS SARKY SASSY SATED SATES SATIN SATYR SAUCE
SAUCY SAUNA SAUTE SAVED SAVER SAVES SAVOR SAVOY SAVVY SAWED SAWER SAXES SAYER SCABS SCADS SCALD
SCALE SCALP SCALY SCAMP SCAMS SCANS SCANT SCAPE SCARE SCARF SCARP SCARS SCARY SCATS SCENE SCENT
SCHMO SCHWA SCION SCOFF SCOLD SCONE SCOOP SCOOT SCOPE SCORE SCORN SCOUR SCOUT SCOWL SCOWS SCRAG
SCRAM SCRAP SCREE SCREW SCRIM SCRIP SCROD SCRUB SCRUM SCUBA SCUDS SCUFF SCULL SCUMS SCURF SEALS
SEAMS SEAMY SEARS SEATS SECTS SEDAN SEDER SEDGE SEEDS SEEDY SEEKS SEEMS SEEPS SEERS SEGUE SEINE
SEIZE SELLS SEMIS SENDS SENNA SENSE SEPAL SEPIA SERER SERFS SERGE SERIF SERUM SERVE SERVO SETUP
SEVEN SEVER SEWED SEWER SHACK SHADE SHADY SHAFT SHAGS SHAHS SHAKE SHAKY SHALE SHALL SHALT SHAME
SHAMS SHANK SHAPE SHARD SHARE SHARK SHARP SHAVE SHAWL SHEAF SHEAR SHEDS SHEEN SHEEP SHEER SHEET
SHEIK SHELF SHELL SHERD SHIED SHIER SHIES SHIFT SHILL SHIMS SHINE SHINS SHINY SHIPS SHIRE SHIRK
SHIRR SHIRT SHOAL SHOCK SHOED SHOER SHOES SHONE SHOOK SHOOS SHOOT SHOPS SHORE SHORN SHORT SHOTS
SHOUT SHOVE SHOWN SHOWS SHOWY SHRED SHREW SHRUB SHRUG SHUCK SHUNS SHUNT SHUSH SHUTS SHYER SHYLY
SIBYL SIDED SIDES SIDLE SIEGE SIEVE SIFTS SIGHS SIGHT SIGIL SIGMA SIGNS SILKS SILKY SILLS SILLY
SILOS SILTS SILTY SINCE SINES SINEW SINGE SINGS SINKS SINUS SIRED SIREN SIRES SISAL SITAR SITED
SITES SIXES SIXTH SIXTY SIZED SIZER SIZES SKATE SKEET SKEIN SKEWS SKIDS SKIED SKIER SKIES SKIFF
SKILL SKIMP SKIMS SKINK SKINS SKINT SKIPS SKIRL SKIRT SKITS SKUAS SKULK SKULL SKUNK SLABS SLACK
SLAGS SLAIN SLAKE SLAMS SLANG SLANT SLAPS SLASH SLATE SLATS SLATY SLAVE SLAWS SLAYS SLEDS SLEEK
SLEEP SLEET SLEPT SLEWS SLICE SLICK SLIDE SLIER SLILY SLIME SLIMS SLIMY SLING SLINK SLIPS SLITS
SLOBS SLOES SLOGS SLOOP SLOPE SLOPS SLOSH SLOTH SLOTS SLOWS SLUES SLUGS SLUMP SLUMS SLUNG SLUNK
SLURP SLURS SLUSH SLYER SLYLY SMACK SMALL SMARM SMART SMASH SMEAR SMELL SMELT SMILE SMIRK SMITE
SMITH SMOCK SMOKE SMOKY SMOTE SMUTS SNACK SNAFU SNAGS SNAIL SNAKE SNAKY SNAPS SNARE SNARF SNARK
SNARL SNEAK SNEER SNICK SNIDE SNIFF SNIPE SNIPS SNITS SNOBS SNOOD SNOOP SNOOT SNORE SNORT SNOTS
SNOUT SNOWS SNOWY SNUBS SNUCK SNUFF SOAKS SOAPS SOAPY SOARS SOBER SOCKS SODAS SOFAS SOFTY SOGGY
SOILS SOLAR SOLED SOLES SOLID SOLOS SOLVE SONAR SONGS SONIC SONNY SOOTH SOOTS SOOTY SOPPY SORER
SORES SORRY SORTA SORTS SOUGH SOUKS SOULS SOUND SOUPS SOUPY SOURS SOUSE SOUTH SOWED SOWER SPACE
SPACY SPADE SPAKE SPAMS SPANK SPANS SPARE SPARK SPARS SPASM SPATE SPATS SPAWN SPAYS SPEAK SPEAR
SPECK SPECS SPEED SPELL SPELT SPEND SPENT SPEWS SPICE SPICY SPIED SPIEL SPIER SPIES SPIFF SPIKE
SPIKY SPILL SPILT SPINE SPINS SPINY SPIRE SPIRY SPITE SPITS SPLAT SPLAY SPLIT SPOIL SPOKE SPOOF
SPOOK SPOOL SPOON SPOOR SPORE SPORT SPOTS SPOUT SPRAT SPRAY SPREE SPRIG SPRUE SPUDS SPUME SPUNK
SPURN SPURS SPURT SQUAB SQUAD SQUAT SQUIB SQUID STABS STACK STAFF STAGE STAGS STAGY STAID STAIN
STAIR STAKE STALE STALK STALL STAMP STAND STANK STAPH STARE STARK STARS START STASH STATE STATS
STAVE STAYS STEAD STEAK STEAL STEAM STEED STEEL STEEP STEER STEIN STELA STELE STEMS STENO STENT
STEPS STERN STETS STEWS STICK STIES STIFF STILE STILL STILT STING STINK STINT STIRS STOAT STOCK
STOIC STOKE STOLE STOMA STOMP STONE STONY STOOD STOOL STOOP STOPS STORE STORK STORM STORY STOUP
STOUT STOVE STOWS STRAP STRAW STRAY STREP STREW STRIP STROP STRUM STRUT STUBS STUCK STUDS STUDY
STUFF STUMP STUNG STUNK STUNS STUNT STUPA STYLE STYLI SUAVE SUCKS SUDSY SUEDE SUERS SUGAR SUING
SUITE SUITS SULFA SULKS SULKY SULLY SUMAC SUMOS SUMPS SUNNY SUNUP SUPER SURDS SURER SURFS SURGE
SURLY SUSHI SUTRA SWABS SWAGS SWAIN SWALE SWAMI SWAMP SWANK SWANS SWAPS SWARD SWARM SWASH SWATH
SWATS SWAYS SWEAR SWEAT SWEDE SWEEP SWEET SWELL SWEPT SWIFT SWIGS SWILL SWIMS SWINE SWING SWIPE
SWIRL SWISH SWOON SWOOP SWORD SWORE SWORN SWOTS SWUNG SYLPH SYNCH SYNCS SYNOD SYNTH SYRUP TABBY
TABLA TABLE TABOO TABOR TACIT TACKS TACKY TACOS TACTS TAFFY TAIGA TAILS TAINT TAKEN TAKER TAKES
TALES TALKS TALKY TALLY TALON TALUS TAMED TAMER TAMES TAMPS TANGO TANGS TANGY TANKS TANSY TAPAS
TAPED TAPER TAPES TAPIR TARDY TARED TARES TARGE TARNS TAROS TAROT TARPS TARRY TARSI TARTS TARTY
TASED TASER TASKS TASTE TASTY TATER TATTY TAUNT TAUPE TAWNY TAXED TAXER TAXES TAXIS TAXON TEACH
TEAKS TEALS TEAMS TEARS TEARY TEASE TEATS TECHS TECHY TEDDY TEEMS TEENS TEENY TEETH TELCO TELEX
TELLS TELLY TEMPI TEMPO TEMPS TEMPT TENCH TENDS TENET TENON TENOR TENSE TENTH TENTS TEPEE TEPID
TERMS TERNS TERRA TERRY TERSE TESLA TESTS TESTY TETRA TEXTS THANE THANK THAWS THEFT THEIR THEME
THERE THERM THESE THETA THEWS THICK THIEF THIGH THINE THING THINK THINS THIRD THOLE THONG THORN
THOSE THREE THREW THROB THROE THROW THRUM THUDS THUGS THUMB THUMP THYME TIARA TIBIA TICKS TIDAL
TIDED TIDES TIERS TIFFS TIGER TIGHT TILDE TILED TILER TILES TILLS TILTH TILTS TIMED TIMER TIMES
TIMID TINEA TINED TINES TINGE TINGS TINNY TINTS TIPIS TIPSY TIRED TIRES TITAN TITER TITHE TITLE
TITRE TIZZY TOADS TOADY TOAST TODAY TODDY TOFFS TOFFY TOGAS TOILE TOILS TOKEN TOLLS TOMBS TOMES
TONAL TONED TONER TONES TONGS TONIC TONNE TOOLS TOONS TOOTH TOOTS TOPAZ TOPER TOPIC TOQUE TORCH
TORII TORSO TORTE TORTS TORUS TOTAL TOTED TOTEM TOTER TOTES TOUCH TOUGH TOURS TOUTS TOWED TOWEL
TOWER TOWNS TOXIC TOXIN TOYED TRACE TRACK TRACT TRADE TRAIL TRAIN TRAIT TRAMP TRAMS TRANS TRAPS
TRASH TRAWL TRAYS TREAD TREAT TREED TREES TREKS TREND TRESS TREWS TREYS TRIAD TRIAL TRIBE TRICE
TRICK TRIED TRIER TRIES TRIKE TRILL TRIMS TRINE TRIOS TRIPE TRIPS TRITE TROLL TROMP TROOP TROPE
TROTH TROTS TROUT TROVE TRUCE TRUCK TRUED TRUER TRUES TRULY TRUMP TRUNK TRUSS TRUST TRUTH TRYST
TSARS TUBAL TUBAS TUBBY TUBED TUBER TUBES TUCKS TUFTS TULIP TULLE TUMMY TUMOR TUNAS TUNED TUNER
TUNES TUNIC TUPLE TUQUE TURBO TURFS TURFY TURNS TUSKS TUTOR TUTTI TUTUS TWAIN TWANG TWEAK TWEED
TWEEN TWEET TWERK TWERP TWICE TWIGS TWILL TWINE TWINS TWIRL TWIST TWITS TWIXT TYING TYKES TYPED
TYPES TYPOS TYRES TYROS UDDER ULCER ULNAE ULNAR ULNAS ULTRA UMAMI UMBEL UMBER UMBRA UMPED UNARM
UNARY UNBAN UNBAR UNBID UNBOX UNCAP UNCLE UNCUT UNDER UNDID UNDUE UNFED UNFIT UNFIX UNHIP UNIFY
UNION UNITE UNITS UNITY UNJAM UNLIT UNMAN UNMET UNPEG UNPIN UNSAY UNSET UNTIE UNTIL UNWED UNZIP
UPEND UPPED UPPER UPSET URBAN URGED URGES URINE USAGE USERS USHER USING USUAL USURP USURY UTERI
UTILE UTTER UVULA VAGUE VALES VALET VALID VALOR VALUE VALVE VAMPS VANED VANES VAPED VAPES VAPID
VAPOR VASES VAULT VAUNT VEERS VEGAN VEILS VEINS VEINY VELAR VELDT VENAL VENDS VENOM VENTS VENUE
VERBS VERGE VERSE VERSO VERVE VESTS VETCH VEXED VEXES VIALS VIBES VICAR VICES VIDEO VIEWS VIGIL
VIGOR VILER VILLA VINED VINES VINOS VINYL VIOLA VIOLS VIPER VIRAL VIREO VIRUS VISAS VISES VISIT
VISOR VISTA VITAL VIVID VIXEN VOCAL VODKA VOGUE VOICE VOIDS VOILA VOILE VOLES VOLTS VOMIT VOTED
VOTER VOTES VOUCH VOWED VOWEL VYING WACKY WADED WADER WADES WAFER WAFTS WAGED WAGER WAGES WAGON
WAIFS WAILS WAINS WAIST WAITS WAIVE WAKED WAKEN WAKER WAKES WALES WALKS WALLS WALTZ WANDS WANED
WANES WANLY WANNA WANTS WARDS WARES WARMS WARNS WARPS WARTS WARTY WASHY WASPS WASTE WATCH WATER
WATTS WAVED WAVER WAVES WAXED WAXEN WAXES WEALD WEALS WEANS WEARS WEARY WEAVE WEBBY WEDGE WEEDS
WEEDY WEEKS WEENY WEEPS WEEPY WEFTS WEIGH WEIRD WEIRS WELDS WELLS WELTS WENCH WENDS WETLY WHACK
WHALE WHARF WHEAT WHEEL WHELK WHELM WHELP WHERE WHETS WHICH WHIFF WHILE WHIMS WHINE WHINY WHIPS
WHIRL WHIRR WHIRS WHISK WHIST WHITE WHITS WHIZZ WHOLE WHOOP WHORL WHOSE WHOSO WICKS WIDEN WIDER
WIDOW WIDTH WIELD WIGHT WIKIS WILDS WILES WILLS WILTS WIMPS WIMPY WINCE WINCH WINDS WINDY WINED
WINES WINGS WINKS WIPED WIPER WIPES WIRED WIRES WISED WISER WISES WISPS WISPY WITCH WITTY WIVES
WOKEN WOLDS WOLFS WOMAN WOMBS WOMEN WONKS WONKY WONTS WOODS WOODY WOOED WOOER WOOFS WOOLS WOOLY
WOOZY WORDS WORDY WORKS WORLD WORMS WORMY WORRY WORSE WORST WORTH WOULD WOUND WOVEN WOWED WRACK
WRAPS WRATH WREAK WRECK WRENS WREST WRIER WRING WRIST WRITE WRITS WRONG WROTE WROTH WRUNG WRYER
WRYLY XENON XYLEM YACHT YAHOO YANKS YARDS YARNS YAWED YAWLS YAWNS YEARN YEARS YEAST YELLS YELPS
YENTA YETIS YIELD YIKES YODEL YOGIS YOKED YOKEL YOKES YOLKS YOUNG YOURS YOUTH YOWLS YUCCA YUCKY
YUMMY YURTS ZAPPY ZEBRA ZEROS ZESTS ZESTY ZETAS ZILCH ZINES ZINGS ZINGY ZIPPY ZONAL ZONED ZONES
ZOOMS
