ABACK ABASE ABATE ABBEY ABBOT ABHOR ABIDE ABODE ABORT ABOUT ABOVE ABUSE ABUTS ABYSS ACHED ACHES
ACIDS ACRES ACRID ACTED ACUTE ADAGE ADAPT ADDED ADDER ADDLE ADEPT ADIEU ADMIN ADMIT ADOBE ADOPT ADORN
AEGIS AFFIX AFIRE AFOOT AFOUL AGAIN AGAPE AGATE AGAVE AGILE AGING AGLOW AGONY AHEAD AIDED AIDES
AILED AIMED AIOLI AIRED ALDER ALGAE ALIAS ALIGN ALINE ALLAY ALLOT ALLOW ALLOY ALOES ALOFT ALOHA ALONG
ALOOF ALPHA ALTOS AMASS AMAZE AMBLE AMIGO AMINO AMISS AMITY AMONG AMPLY AMUSE ANGRY ANGST ANIME
ANION ANISE ANNEX ANNOY ANNUL ANODE ANTIC ANTSY ANVIL AORTA APACE APART APHID APING APPLY APTLY
ARBOR ARCED ARDOR AREAS ARGON ARGOT ARIAS ARISE ARMED ARMOR AROSE ARRAY ARSON ARTSY ASCOT ASHEN
ASHES ASKED ASKEW ASPEN ASPIC ASSAY ASSES ASSET ASTER ASTIR ATOLL ATOMS ATONE ATRIA AUDIO AUDIT AUGER
AUGHT AUGUR AUNTS AUNTY AURAL AURAS AUTOS AVAIL AVAST AVERS AVERT AVIAN AVOID AVOWS AWAIT AWARE
AWASH AWFUL AWOKE AXIAL AXING AXIOM AXLES AXONS AZURE BABEL BABES BACKS BADDY BADLY BAGGY BAILS
BAITS BAKED BAKES BALDY BALED BALER BALES BALKS BALLS BALMS BALMY BALSA BANAL BANDS BANDY BANES
BANGS BANKS BARBS BARDS BARED BARER BARES BARKS BARMY BARNS BARON BASAL BASED BASER BASES BASIC
BASIS BASKS BASTE BATCH BATED BATHE BATHS BATIK BATTY BAWDY BAWLS BAYED BAYOU BEADS BEADY BEAKS
BEAMS BEANS BEARS BEATS BEAUS BEECH BEEFS BEEFY BEEPS BEERS BEETS BEFIT BEGET BEGIN BEGOT BEGUN
BEIGE BEING BELAY BELCH BELIE BELLE BELLS BELLY BELOW BELTS BENDS BENDY BERTH BERYL BESET BESTS
BETAS BEVEL BEZEL BIBLE BICEP BIDED BIDES BIDET BIGOT BIKED BIKER BIKES BILGE BILLS BINDS BINGE
BINGO BIOME BIPED BIRDS BIRTH BITER BITES BITTY BLACK BLARE BLAST BLEAK BLEAT BLEED BLEEP BLESS
BLEST BLIMP BLIND BLING BLIPS BLISS BLITZ BLOAT BLOBS BLOCK BLOCS BLOGS BLOKE BLOND BLOOD BLOTS
BLOWN BLOWS BLUER BLUES BLUFF BLUNT BLURB BLURS BLURT BLUSH BOARS BOATS BODED BODES BOGEY BOGGY
BOGUS BOILS BOLTS BOMBS BONDS BONED BONES BONGO BONNY BOOED BOOKS BOOMS BOONS BOORS BOOST BOOTH
BOOTS BOOTY BOOZE BOOZY BORAX BORED BORER BORES BORNE BORON BOSOM BOSON BOSSY BOTCH BOUGH BOUND
BOUTS BOWED BOWEL BOWER BOWLS BOXED BOXER BOXES BRACE BRAGS BRAID BRAND BRASH BRASS BRATS BRAVO
BRAWL BRAWN BRAYS BREAK BREAM BREED BREWS BRIAR BRIBE BRIEF BRIER BRIMS BRING BRINK BRINY BRISK
BROAD BROIL BROKE BROOD BROOK BROWN BROWS BRUNT BRUTE BUCKS BUDDY BUDGE BUFFS BUGGY BUGLE BUILD
BUILT BULBS BULGE BULKS BULKY BULLS BULLY BUMPS BUMPY BUNCH BUNKS BUNNY BUOYS BURLY BURNS BURNT
BURPS BURRO BURRS BURST BUSES BUSHY BUSTS BUTTE BUTTS BUXOM BUYER BYLAW BYTES BYWAY CABAL CABBY
CACAO CACHE CACTI CADDY CADET CADGE CADRE CAFES CAGED CAGES CAGEY CAIRN CAKED CAKES CALLS CALMS
CALVE CAMEO CAMPS CAMPY CANDY CANED CANES CANNY CANON CANTO CAPED CAPER CAPES CAPON CARAT CARBS
CARDS CARED CARER CARES CARET CAROB CARPS CARRY CARTS CASED CASES CASKS CASTE CASTS CATCH CATER
CATTY CAULK CAUSE CAVED CAVES CAVIL CEASE CEDED CEDES CELLS CENTS CHAFE CHAFF CHAMP CHANT CHAOS
CHAPS CHARD CHARS CHARY CHASM CHATS CHEAT CHECK CHEEK CHEEP CHEFS CHEWS CHEWY CHICK CHIDE CHILI
CHILL CHIMP CHINA CHINS CHIPS CHIRP CHITS CHIVE CHOCK CHOKE CHOMP CHOPS CHOSE CHUCK CHUGS CHUMP
CHUMS CHUNK CHURN CHUTE CIGAR CINCH CIRCA CITED CITES CIVET CIVIC CIVIL CLACK CLAMP CLAMS CLANG
CLANK CLANS CLAPS CLASH CLASP CLAWS CLAYS CLEAT CLEFS CLEFT CLICK CLIME CLING CLINK CLIPS CLODS
CLOGS CLOMP CLONE CLOTH CLOTS CLOUT CLOVE CLOYS CLUBS CLUCK CLUED CLUES CLUMP CLUNG CLUNK COALS
COATS COCKY CODAS CODED CODER CODES CODEX COILS COINS COLAS COLDS COLIC COLON COLOR COLTS COMAS
COMBO COMBS COMER COMES COMFY COMIC COMMA CONCH CONDO CONES CONGA CONIC COOED COOKS COOLS COOPS
COOTS COPED COPES COPSE CORDS CORED CORER CORES CORGI CORKS CORNS CORNY CORPS COSTS COUCH COUGH
COULD COUPE COUPS COVEN COVES COVET COVEY COWED COWER COWLS COYLY CRABS CRACK CRAFT CRAGS CRAMP
CRAMS CRANK CRASH CRASS CRAVE CRAWL CRAZE CRAZY CREAK CREDO CREED CREEL CREEP CREPE CREPT CRESS
CREWS CRIBS CRICK CRIED CRIER CRIES CRIMP CROAK CROCK CROFT CRONE CRONY CROOK CROON CROPS CROSS
CROUP CROWS CRUDE CRUEL CRUET CRUSH CRYPT CUBED CUBES CUBIC CUBIT CUFFS CULLS CULTS CUMIN CUPID
CURBS CURDS CURED CURES CURIO CURLS CURLY CURRY CURSE CURVY CUSHY CUSPS CUTER CUTIE CYNIC CYSTS
CZARS DADDY DALES DALLY DAMES DAMNS DAMPS DANDY DARED DARES DARNS DARTS DATED DATES DATUM DAUBS
DAUNT DAWNS DAZED DEALS DEANS DEARS DEATH DEBAR DEBIT DEBTS DEBUG DEBUT DECAF DECAY DECKS DECOR
DECOY DECRY DEEDS DEEMS DEEPS DEFER DEIFY DEIGN DEITY DELIS DELLS DELVE DEMON DEMOS DEMUR DENTS
DEPTH DERBY DESKS DETER DETOX DEUCE DEVIL DIALS DICED DICES DICEY DIETS DIKES DIMES DIMLY DINAR
DINED DINES DINGO DINGS DINGY DINKY DIODE DIRER DIRGE DIRTY DISCO DISCS DISKS DITCH DITTO DITTY
DIVAN DIVAS DIVED DIVES DIVOT DIZZY DOCKS DODGY DODOS DOERS DOFFS DOGMA DOILY DOING DOLED DOLES
DOLLS DOLLY DOLTS DOMED DOMES DONUT DOOMS DOORS DOPED DOPES DOPEY DORMS DOSED DOSES DOTED DOTES
DOTTY DOUBT DOUSE DOVES DOWDY DOWEL DOWNS DOWNY DOWRY DOWSE DOYEN DOZED DOZES DRAFT DRAGS DRAKE
DRAMS DRANK DRAPE DRAWL DRAWN DRAWS DRAYS DREAD DREGS DRIED DRIER DRIES DRILY DRIPS DROID DROLL
DROOL DROOP DROPS DROSS DROVE DROWN DRUGS DRUID DRUMS DRUNK DRYAD DRYER DRYLY DUCAL DUCAT DUCHY
DUCKS DUCTS DUDES DUELS DUETS DUKES DULLS DULLY DUMMY DUMPS DUMPY DUNCE DUNKS DUPED DUPES DUSKY
DUSTS DUSTY DUVET DWARF DWELL DWELT DYERS DYING EARED EARLS EARNS EASED EASES EATER EAVES EBBED
EBONY ECLAT EDGED EDGER EDGES EDICT EDIFY EDITS EERIE EGGED EGRET EIDER EJECT EKING ELAND ELATE
ELEGY ELFIN ELIDE ELUDE ELVES EMBED EMCEE EMEND EMERY EMIRS EMITS EMOJI EMOTE ENACT ENDED ENDOW
ENNUI ENROL ENSUE ENTRY ENVOY EPEES EPICS EPOCH EPOXY EQUIP ERECT ERODE ERRED ERUPT ESTER ETHER
ETHIC ETHOS ETUDE EUROS EVADE EVENS EVERY EVICT EVILS EVOKE EWERS EXALT EXAMS EXCEL EXERT EXILE
EXIST EXITS EXPAT EXPEL EXTOL EXUDE EXULT EYING EYRIE FACED FACES FACET FACTS FADED FADES FAILS
FAIRS FAITH FAKED FAKER FAKES FAKIR FALLS FAMED FANCY FANGS FARCE FARED FARES FARMS FASTS FATAL
FATED FATES FATTY FAULT FAUNA FAUNS FAVOR FAWNS FAXED FAXES FAZED FEARS FEATS FEEDS FEELS FEIGN
FEINT FELLA FELLS FELON FELTS FEMUR FENDS FERAL FERNS FETAL FETCH FETED FETES FETID FETUS FEUDS
FEWER FIBER FIBRE FICUS FIEFS FIEND FIERY FIFES FIFTH FIFTY FIGHT FILCH FILED FILER FILES FILET
FILLS FILLY FILMS FILMY FILTH FINCH FINDS FINED FINER FINES FIORD FIRED FIRES FIRMS FIRTH FISHY
FISTS FIVER FIVES FIXED FIXER FIXES FIZZY FJORD FLACK FLAGS FLAIL FLAIR FLAKE FLAKY FLANK FLANS
FLAPS FLARE FLASK FLATS FLAWS FLAYS FLEAS FLECK FLEES FLESH FLICK FLIER FLIES FLING FLINT FLIPS
FLIRT FLITS FLOES FLOGS FLOPS FLOSS FLOUT FLOWN FLOWS FLUES FLUFF FLUID FLUKE FLUME FLUNG FLUNK
FLUSH FLYER FOALS FOAMS FOAMY FOCAL FOGGY FOILS FOIST FOLDS FOLIO FOLKS FOLLY FONTS FOODS FOOLS
FORAY FORCE FORDS FORGO FORKS FORMS FORTE FORTH FORTS FORTY FORUM FOULS FOUND FOUNT FOURS FOWLS
FOXED FOXES FOYER FRAIL FRANC FRANK FRAUD FRAYS FREAK FREED FREER FREES FRETS FRIAR FRIED FRIES
FRILL FRISK FRIZZ FROCK FROGS FROND FROTH FROWN FROZE FRUMP FRYER FUDGE FUELS FUGUE FULLY FUMED
FUMES FUNDS FUNGI FUNKY FUNNY FURLS FUROR FURRY FURZE FUSED FUSES FUSSY FUSTY FUTON FUZZY GABLE
GAFFE GAILY GAINS GAITS GALAS GALES GALLS GAMED GAMER GAMES GAMMA GAMUT GANGS GAPED GAPES GASES
GASPS GASSY GATED GATES GATOR GAUDY GAUGE GAUNT GAUZE GAUZY GAVEL GAWKS GAWKY GAZED GAZER GAZES
GEARS GECKO GEEKS GEEKY GEESE GENES GENRE GENTS GENUS GEODE GERMS GETUP GHOUL GIBES GIDDY GIFTS
GILDS GILLS GIRDS GIRLS GIRTH GIVEN GIVER GIVES GIZMO GLADE GLAND GLARE GLAZE GLEAM GLEAN GLENS
GLINT GLITZ GLOAT GLOBS GLOOM GLORY GLOSS GLOWS GLUED GLUES GLUEY GLUTS GLYPH GNARL GNASH GNATS
GNAWS GNOME GOADS GOALS GOATS GODLY GOERS GOFER GOING GOLDS GOLEM GOLFS GOLLY GONER GONGS GOODS
GOODY GOOEY GOOFS GOOFY GOONS GORED GORES GORGE GORSE GOUDA GOUGE GOURD GOWNS GRABS GRADS GRAFT
GRAIL GRAMS GRANT GRAPH GRASP GRAVE GRAYS GRAZE GREBE GREED GREYS GRIDS GRIEF GRIFT GRIME GRIMY
GRIND GRINS GRIPE GRIPS GRIST GRITS GROAT GROIN GROPE GROSS GROUP GROUT GROVE GROWL GROWN GROWS
GRUBS GRUEL GRUFF GRUMP GRUNT GUANO GUAVA GUESS GUILD GUILE GUILT GUISE GULCH GULFS GULLS GULLY
GULPS GUMBO GUMMY GUPPY GURUS GUSHY GUSTO GUSTS GUSTY GUTSY HACKS HAIKU HAILS HAIRS HAIRY HALAL
HALLS HALOS HALTS HALVE HAMMY HANDS HANDY HANGS HANKY HAPPY HARDY HARED HAREM HARES HARKS HARMS
HARPS HARPY HARRY HARSH HARTS HASPS HASTY HATED HATER HATES HAULS HAUNT HAVES HAVOC HAWKS HAZEL
HAZES HEADS HEADY HEALS HEAPS HEARD HEARS HEATH HEATS HEAVE HEEDS HEELS HEFTS HEFTY HEIRS HEIST
HELIX HELMS HELPS HENCE HENNA HERBS HERDS HERTZ HEWED HEWER HEXED HEXES HIDER HIDES HIGHS HIKED
HIKER HIKES HILLS HILLY HILTS HINDS HINTS HIPPO HIPPY HIRED HIRER HIRES HITCH HIVES HOARD HOARY
HOBOS HOCKS HOIST HOKEY HOLDS HOLED HOLES HOLLY HOMED HOMER HOMES HOMEY HONED HONES HONKS HONOR
HOODS HOOFS HOOKS HOOPS HOOTS HOPED HOPES HORDE HORNS HOSED HOSES HOSTS HOTLY HOURS HOVEL HOVER
HOWDY HOWLS HUBBY HUFFS HUFFY HUGER HULKS HULLS HUMID HUMOR HUMPS HUMUS HUNCH HUNKS HUNTS HURLS
HURRY HURTS HUSKS HUSKY HUTCH HYDRA HYMNS HYPED HYPER HYPES ICIER ICILY ICING ICONS IDEAS IDIOT
IDLED IDLER IDLES IDOLS IDYLL IMAMS IMBUE IMPEL IMPLY INANE INAPT INBOX INCUR INDIE INEPT INERT
INFER INGOT INKED INLAY INPUT INSET INTER INTRO INURE IONIC IOTAS IRKED IRONS ISLES ITCHY ITEMS
IVIED IVIES JACKS JADED JADES JAILS JAMBS JAPES JAUNT JAWED JAZZY JEEPS JEERS JERKS JERKY JESTS
JETTY JIBED JIBES JIFFY JILTS JIVED JIVES JOCKS JOINS JOINT JOIST JOKED JOKES JOKEY JOLLY JOLTS
JOULE JOUST JOWLS JUICY JULEP JUMBO JUMPS JUMPY JUNKS JUNTA JUROR KAPUT KARAT KARMA KAZOO KEBAB
KEELS KEENS KEEPS KERBS KETCH KEYED KHAKI KICKS KIDDO KILLS KILNS KILOS KILTS KINDS KINGS KINKS
KINKY KIOSK KITES KITTY KIWIS KLUTZ KNACK KNAVE KNEAD KNEED KNEES KNELL KNELT KNITS KNOBS KNOCK
KNOLL KNOTS KNOWN KNOWS KOOKY KRILL KUDOS LABOR LACED LACES LACKS LADEN LAGER LAIRD LAIRS LAITY
LAKES LAMAS LAMBS LAMED LAMER LAMPS LANDS LANES LANKY LAPEL LAPSE LARCH LARDS LARGO LARKS LARVA
LASTS LATEX LATHE LATHS LATTE LAUDS LAWNS LAXLY LAZED LAZES LEACH LEADS LEAFS LEAFY LEAKS LEAKY
LEANS LEANT LEAPS LEAPT LEASH LEECH LEEKS LEERS LEERY LEFTS LEFTY LEGAL LEGGY LEGIT LEMMA LENDS
LENTO LEPER LETUP LEVEE LIANA LIARS LIBEL LICIT LICKS LIDOS LIEGE LIENS LIFER LIFTS LIKED LIKEN
LIKES LILTS LIMBO LIMBS LIMES LIMNS LIMOS LIMPS LINED LINES LINGO LINKS LIONS LIPID LISPS LISTS
LITER LITHE LITRE LIVED LIVEN LIVES LIVID LOADS LOAFS LOAMY LOANS LOATH LOBBY LOBED LOBES LOCHS
LOCKS LOCUS LODES LOFTS LOFTY LOGIC LOGIN LOGOS LOINS LOLLS LOLLY LONER LONGS LOOKS LOOMS LOONS
LOONY LOOPS LOOPY LOOTS LOPED LOPES LORDS LORRY LOSER LOSES LOTTO LOUSE LOUSY LOUTS LOVED LOVER
LOVES LOWED LOWER LOWLY LUCID LUCKY LUCRE LULLS LUMEN LUMPS LUMPY LUNGE LUNGS LUPIN LURCH LURED
LURES LURID LURKS LUSTS LUSTY LUTES LYING LYMPH LYRES LYRIC MACAW MACES MACHO MACRO MADAM MADLY
MAFIA MAGMA MAIDS MAILS MAIMS MAINS MAIZE MAJOR MAKER MAKES MALES MALLS MALTS MALTY MAMAS MAMBA
MAMBO MANED MANES MANGA MANGE MANGY MANIA MANIC MANLY MANNA MANSE MANTA MARES MARKS MARRY MARTS
MASKS MASON MASTS MATED MATES MATEY MATHS MATTE MAULS MAUVE MAVEN MAXED MAXIM MAYBE MAZES MEADS
MEALS MEALY MEANS MEANT MEATS MEATY MECCA MEDIA MEDIC MEETS MELDS MELEE MELTS MEMES MEMOS MENDS
MENUS MEOWS MERCY MERES MERGE MERRY MESAS MESSY METED METES METRE MEWED MEWLS MICRO MIDGE MIDST
MIENS MIGHT MIKED MIKES MILER MILES MILKS MILKY MILLS MIMED MIMES MIMIC MINCE MINDS MINED MINES
MINIM MINIS MINKS MINTS MINTY MINUS MIRED MIRES MIRTH MISTS MISTY MITER MITES MITRE MITTS MIXED
MIXER MIXES MOANS MOATS MOCHA MOCKS MODAL MODEM MODES MOGUL MOLDS MOLDY MOLES MOLTS MOMMY MONKS
MOOCH MOODS MOODY MOOED MOONS MOORS MOOTS MOPED MOPES MORAY MOREL MORES MORNS MORPH MOSEY MOSSY
MOTES MOTET MOTHS MOTIF MOTTO MOULD MOULT MOUND MOUNT MOURN MOUSY MOVED MOVER MOVES MOWED MOWER
MOXIE MUCKS MUCKY MUCUS MUDDY MUFFS MUGGY MULCH MULES MULLS MUMMY MUMPS MUNCH MURKY MUSED MUSES
MUSHY MUSKY MUSTS MUSTY MUTED MUTES MUTTS MYNAH MYRRH MYTHS NAANS NABOB NACHO NACRE NADIR NAIAD NAILS
NAIVE NAKED NAMED NAMES NANNY NAPES NAPPY NASTY NATAL NATTY NAVEL NAVES NEARS NEATH NECKS NEEDS
NEEDY NEIGH NEONS NERDS NERDY NERVY NESTS NEWEL NEWER NEWLY NEWSY NEWTS NEXUS NICER NICHE NICKS
NIFTY NINES NINJA NINNY NINTH NIPPY NITER NITRE NIXED NOBLY NODAL NODES NOISY NOMAD NOOKS NOONS
NOOSE NORMS NOSED NOSES NOSEY NOTCH NOTED NOUNS NOVAE NOVAS NUDES NUDGE NUKED NUKES NULLS NUMBS
NUTTY NYLON NYMPH OAKEN OARED OASES OATEN OATER OATHS OBESE OBEYS OBOES OCCUR OCHER OCHRE OCTAL OCTET
ODDER ODDLY ODIUM ODORS ODOUR OFFAL OFTEN OGLED OGLER OGLES OGRES OILED OILER OINKS OKAPI OKAYS
OLDEN OLDER OLDIE OMEGA OMENS OMITS OOMPH OOZED OOZES OPALS OPENS OPINE OPIUM OPTED OPTIC ORALS
ORATE ORCAS ORIEL OSIER OUGHT OUSTS OUTDO OUTED OUTGO OVALS OVARY OVATE OVENS OVERS OVERT OVINE
OVOID OVULE OWING OWLET OWNED OXBOW OXIDE OZONE PACED PACER PACES PACKS PACTS PADDY PADRE PAEAN
PAGAN PAGED PAGER PAGES PAILS PAINS PAIRS PALED PALER PALES PALLS PALMS PALSY PANES PANGS PANIC
PANSY PANTS PAPAL PAPAS PARED PARER PARES PARKA PARKS PARRY PARSE PARTS PASTY PATES PATHS PATIO
PATSY PATTY PAVED PAVER PAVES PAWED PAWNS PAYEE PAYER PEAKS PEAKY PEALS PEARS PEATS PEATY PECKS
PEEKS PEELS PEEPS PEERS PEEVE PELTS PENAL PENCE PENNE PEONS PEONY PEPPY PERIL PERKS PERKY PERMS
PESKY PESOS PESTO PESTS PETER PETTY PHIAL PHONY PICKS PICKY PIERS PIETY PIGGY PIKER PIKES PILAF
PILED PILES PILLS PINED PINES PINEY PINGS PINKS PINKY PINTO PINTS PIOUS PIPED PIPER PIPES PIPIT
PIQUE PISTE PITAS PITHY PITON PIVOT PIXEL PIXIE PLAID PLAIT PLANS PLAYS PLAZA PLEAD PLEAS PLIED
PLIES PLODS PLONK PLOPS PLOTS PLOWS PLOYS PLUCK PLUGS PLUMB PLUME PLUMP PLUMS PLUNK PLUSH POACH
PODGY POEMS POESY POETS POISE POKED POKER POKES POLED POLES POLIO POLKA POLLS POLOS POLYP PONDS
POOCH POOLS POPES POPPY PORED PORES PORKY PORTS POSED POSER POSES POSIT POSSE POSTS POTTY POUCH
POURS POUTS PRAMS PRANK PRATE PRAWN PRAYS PREEN PREPS PREYS PRICK PRIED PRIES PRIMP PRIOR PRIVY
PROBE PRODS PROMO PROMS PRONE PRONG PROPS PROVE PROWL PROWS PROXY PRUDE PSALM PUCKS PUDGY PUFFS
PUFFY PULLS PULPS PULPY PUMAS PUMPS PUNCH PUNKS PUNTS PUPAE PUPPY PUREE PURER PURGE PURLS PURRS
PUSHY PUTTS PUTTY PYLON PYRES QUACK QUADS QUAFF QUAIL QUAKE QUALM QUARK QUART QUASH QUASI QUAYS
QUELL QUERY QUEUE QUICK QUIFF QUILL QUINS QUIPS QUIRE QUIRK QUITE QUITS QUOIT QUOTA QUOTE QUOTH
RABBI RABID RACED RACER RACES RACKS RADII RADON RAFTS RAGED RAGES RAIDS RAILS RAINS RAINY RAITA RAJAH
RAKED RAKES RALLY RAMEN RAMPS RANGY RANKS RANTS RARER RASPS RASPY RATED RATER RATES RATIO RATTY
RAVED RAVEL RAVER RAVES RAWER RAYON RAZED RAZES READS REALS REAMS REAPS REARM REARS REBAR REBID
REBUS REBUT RECON RECUR RECUT REDID REDLY REDOS REEDS REEDY REEFS REEKS REELS REEVE REFER REFIT REGAL REHAB
REINS RELET RELIT REMAP REMIT REMIX RENAL RENDS RENTS REPAY REPEL RERAN RERUN RESAT RESIT RESTS
RETCH RETIE RETRO RETRY REUSE REVEL REVUE RHEAS RHEUM RICED RICER RICES RICKS RIDES RIFFS RIFLE
RIFTS RIGID RIGOR RILED RILES RILLS RIMES RINDS RINGS RINKS RIOTS RIPER RISER RISES RISKS RISKY
RITES RITZY RIVEN RIVET ROACH ROADS ROAMS ROANS ROARS ROBED ROBES ROCKS ROCKY ROGUE ROILS ROLES
ROLLS ROMAN ROMPS RONDO ROODS ROOFS ROOKS ROOMS ROOMY ROOTS ROPED ROPER ROPES ROSIN ROTAS ROTOR
ROUGE ROUGH ROUSE ROUST ROUTS ROVED ROVER ROVES ROWAN ROWDY ROWED ROWER RUBES RUBLE RUCKS RUDDY
RUDER RUFFS RUGBY RUING RUINS RULED RULES RUMBA RUMMY RUMOR RUMPS RUNES RUNGS RUNIC RUNNY RUNTS
RUPEE RUSES RUSKS RUSTS RUSTY SABER SABLE SABOT SABRE SACKS SADLY SAFER SAFES SAGAS SAGER SAGES
SAGGY SAILS SAKES SALES SALLY SALTS SALTY SALVE SALVO SAMBA SANDS SANDY SANER SAPPY SAREE SARGE
SARIS SASSY SATED SATES SATYR SAUCY SAUTE SAVED SAVER SAVES SAVOR SAVOY SAVVY SAWED SAXES SAYER
SCABS SCADS SCALD SCALP SCALY SCAMP SCAMS SCANS SCANT SCARP SCARS SCARY SCATS SCION SCOFF SCOLD
SCOOT SCOPE SCORN SCOUR SCOWL SCOWS SCRAM SCRAP SCREE SCREW SCRIM SCRIP SCROD SCRUB SCRUM SCUBA
SCUDS SCUFF SCULL SEALS SEAMS SEAMY SEARS SEATS SECTS SEDAN SEDGE SEEDS SEEDY SEEKS SEEMS SEEPS
SEERS SEGUE SEINE SEIZE SELLS SEMIS SENDS SENSE SEPAL SEPIA SERFS SERGE SERIF SERUM SERVE SERVO
SETUP SEVER SEWED SEWER SEXES SHACK SHADY SHAFT SHAGS SHAHS SHAKY SHALE SHALL SHALT SHAME SHAMS
SHANK SHARD SHAVE SHAWL SHEAF SHEDS SHEEN SHEER SHEIK SHIED SHIER SHIES SHIFT SHILL SHIMS SHINS
SHINY SHIPS SHIRE SHIRK SHOAL SHOCK SHOED SHOES SHONE SHOOK SHOOS SHOOT SHOPS SHORN SHOTS SHOUT
SHOVE SHOWN SHOWS SHOWY SHRED SHREW SHRUB SHRUG SHUCK SHUNS SHUNT SHUSH SHUTS SHYER SHYLY SIBYL
SIDED SIDES SIDLE SIEGE SIEVE SIFTS SIGHS SIGHT SIGMA SIGNS SILKS SILKY SILLS SILLY SILOS SILTS
SILTY SINCE SINES SINEW SINGE SINGS SINKS SINUS SIRED SIRES SISAL SITAR SITED SITES SIXES SIXTH
SIXTY SIZED SIZER SIZES SKEIN SKEWS SKIDS SKIED SKIER SKIES SKIFF SKILL SKIMP SKIMS SKINK SKINS
SKINT SKIPS SKITS SKIVE SKUAS SKULK SKULL SKUNK SLABS SLACK SLAGS SLAIN SLAKE SLAMS SLANG SLANT
SLAPS SLASH SLATS SLAVE SLAYS SLEDS SLEEK SLEPT SLEWS SLICK SLIER SLILY SLIME SLIMS SLIMY SLING
SLINK SLIPS SLITS SLOBS SLOES SLOGS SLOOP SLOPS SLOSH SLOTS SLOWS SLUGS SLUMP SLUMS SLUNG SLUNK
SLURP SLURS SLUSH SLYER SLYLY SMACK SMALL SMASH SMEAR SMELL SMELT SMIRK SMITE SMITH SMOCK SMOKY
SMOTE SNAFU SNAGS SNAKY SNAPS SNARL SNEAK SNEER SNICK SNIDE SNIFF SNIPE SNIPS SNITS SNOBS SNOOD
SNOOP SNOOT SNORT SNOUT SNOWS SNOWY SNUBS SNUCK SNUFF SOAKS SOAPS SOAPY SOARS SOBER SOCKS SODAS
SOFAS SOFTY SOGGY SOILS SOLED SOLES SOLOS SONGS SONIC SONNY SOOTH SOOTY SOPPY SORER SORES SORRY
SORTS SOUKS SOULS SOUPS SOUPY SOURS SOUSE SOWED SOWER SPAKE SPAMS SPANK SPANS SPARS SPASM SPATE
SPATS SPAWN SPAYS SPEAK SPECK SPECS SPEED SPELT SPENT SPERM SPEWS SPICY SPIED SPIEL SPIES SPIKE
SPIKY SPILL SPILT SPINS SPINY SPIRE SPITE SPITS SPLAT SPLAY SPLIT SPOIL SPOKE SPOOF SPOOK SPOOL
SPOOR SPORE SPOTS SPOUT SPRAT SPRAY SPREE SPRIG SPUDS SPUME SPURN SPURS SPURT SQUAB SQUAD SQUAT
SQUIB SQUID STABS STACK STAFF STAGS STAID STAKE STALK STALL STANK STAPH STARK STARS STASH STATS
STAVE STAYS STEAD STEED STEIN STELE STEMS STENO STENT STEPS STETS STEWS STICK STIES STIFF STILE
STILL STILT STING STINK STINT STIRS STOAT STOCK STOIC STOKE STOLE STOMP STONY STOOD STOOP STOPS
STOUT STOWS STRAP STRAY STREP STREW STRIP STROP STRUM STRUT STUBS STUCK STUDS STUDY STUFF STUMP
STUNG STUNK STUNS STUNT STYES STYLE STYLI SUAVE SUCKS SUDSY SUEDE SUING SUITE SUITS SULKS SULKY
SULLY SUMAC SUMPS SUNNY SUNUP SUPER SURER SURFS SURGE SURLY SUSHI SWABS SWAGS SWAIN SWAMI SWAMP
SWANK SWANS SWAPS SWARD SWARM SWASH SWATH SWATS SWAYS SWEAR SWEAT SWEDE SWEEP SWELL SWEPT SWIFT
SWIGS SWILL SWIMS SWINE SWIPE SWIRL SWISH SWOON SWOOP SWORE SWORN SWUNG SYLPH SYNCH SYNCS SYNOD
SYNTH TABBY TABOO TACIT TACKS TACKY TACOS TAFFY TAIGA TAILS TAINT TAKEN TAKER TAKES TALES TALKS
TALLY TAMED TAMER TAMES TAMPS TANGS TANGY TANKS TANSY TAPAS TAPED TAPER TAPES TAPIR TARDY TARES
TARNS TAROS TAROT TARPS TARRY TARTS TASER TASKS TASTY TATER TATTY TAUNT TAUPE TAWNY TAXED TAXES
TAXIS TEAKS TEALS TEAMS TEARS TEARY TEATS TECHS TEDDY TEEMS TEENS TEENY TELEX TELLS TELLY TEMPS
TEMPT TENCH TENDS TENET TENON TENTH TENTS TEPEE TEPID TERMS TERNS TERRA TERRY TERSE TESLA TESTS TESTY
TETRA TEXTS THANE THANK THAWS THEFT THEIR THEME THERE THERM THESE THETA THICK THIGH THINE THING
THINK THINS THIRD THONG THOSE THREW THROB THROE THROW THRUM THUDS THUGS THUMP THYME TIBIA TICKS
TIDAL TIDED TIDES TIERS TIFFS TIGHT TIKES TILDE TILED TILER TILES TILLS TILTS TIMED TIMES TIMID
TINES TINGE TINNY TINTS TIPSY TIRES TITAN TITHE TIZZY TOADS TOADY TODDY TOFFS TOGAS TOILS TOLLS
TOMBS TOMES TONAL TONED TONER TONES TONGS TONNE TOOLS TOOTS TOPAZ TOQUE TORSO TORTE TORTS TORUS
TOTED TOTEM TOTES TOUCH TOUGH TOURS TOUTS TOWED TOWNS TOXIC TOXIN TOYED TRACT TRAIT TRAMP TRAMS
TRAPS TRASH TRAWL TRAYS TREED TREES TREKS TRESS TREWS TRIAD TRICE TRIED TRIER TRIES TRIKE TRILL
TRIMS TRIOS TRIPE TRIPS TRITE TROLL TROMP TROOP TROPE TROTH TROTS TROVE TRUCK TRUER TRULY TRUMP
TRUSS TRUST TRYST TSARS TUBAS TUBBY TUBER TUBES TUCKS TUFTS TULLE TUMMY TUMOR TUNAS TUNED TUNES
TUNIC TURBO TURFS TURNS TUSKS TUTUS TWAIN TWANG TWEAK TWEED TWEEN TWEET TWERP TWIGS TWILL TWINS
TWIRL TWIST TWITS TYING TYKES TYPED TYPES TYPOS TYRES TYROS UDDER ULCER ULNAE ULNAR ULNAS ULTRA
UMBER UMBRA UNARM UNBAR UNBOX UNCAP UNCUT UNDID UNDUE UNFED UNFIT UNIFY UNITS UNITY UNLIT UNMET UNPIN
UNSAY UNSET UNTIL UNWED UNZIP UPEND UPPED UPPER URGED URGES URINE USAGE USERS USING USUAL USURP
USURY UTERI UTTER UVULA VAGUE VALES VALID VALOR VALVE VAMPS VANES VAPID VAPOR VASES VAUNT VEERS
VEGAN VEILS VEINS VELDT VENAL VENDS VENOM VENTS VENUE VERBS VERGE VERSO VERVE VESTS VETCH VEXED
VEXES VIALS VIBES VICAR VICES VIEWS VIGIL VIGOR VILER VINES VINYL VIOLS VIPER VIRAL VIREO VIRUS
VISAS VISES VISOR VISTA VITAL VIVID VIXEN VOCAL VODKA VOGUE VOIDS VOILA VOILE VOLES VOLTS VOMIT
VOTED VOTER VOTES VOUCH VOWED VYING WACKY WADED WADER WADES WADIS WAFTS WAGED WAGER WAGES WAIFS
WAILS WAITS WAIVE WAKED WAKEN WAKES WALKS WALLS WANDS WANED WANES WANLY WANTS WARDS WARES WARMS
WARNS WARPS WARTS WARTY WASPS WATTS WAVED WAVER WAVES WAXED WAXEN WAXES WEALS WEANS WEARS WEARY
WEDGE WEEDS WEEDY WEEKS WEENY WEEPS WEEPY WEIGH WEIRD WEIRS WELDS WELLS WELLY WELTS WENCH WENDS
WETLY WHACK WHARF WHELK WHELP WHERE WHETS WHICH WHIFF WHILE WHIMS WHINE WHINY WHIPS WHIRL WHIRR
WHIRS WHIST WHIZZ WHOLE WHOOP WHORL WHOSE WICKS WIDEN WIDER WIDOW WIDTH WIELD WILDS WILES WILLS
WILTS WIMPS WIMPY WINCE WINCH WINDS WINDY WINED WINES WINGS WINKS WIPED WIPER WIPES WIRED WIRES
WISED WISER WISPS WISPY WITTY WIVES WODGE WOKEN WOLDS WOMBS WOMEN WONKY WOODS WOODY WOOED WOOER
WOOFS WOOLS WOOLY WOOZY WORDS WORDY WORKS WORMS WORMY WORRY WORSE WORST WORTH WOULD WOUND WOVEN
WOWED WRACK WRAPS WRATH WREAK WRECK WRENS WREST WRIER WRING WRITS WRONG WROTE WRUNG WRYER WRYLY
XENON XYLEM YAHOO YANKS YARDS YARNS YAWED YAWLS YAWNS YEARN YEARS YELLS YELPS YESES YETIS YIKES
YODEL YOGIS YOKED YOKEL YOKES YOLKS YOURS YOUTH YOWLS YUCCA YUCKY YUMMY YURTS ZEROS ZESTS ZESTY
ZILCH ZINCS ZINGS ZIPPY ZONAL ZONED ZONES ZOOMS
