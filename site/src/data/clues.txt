ACORN Oak in waiting
ACTOR One who has lines to learn
ADORE Love to bits
ADULT Grown-up
AFTER Following
AGENT 007, for one
AGREE See eye to eye
AISLE Bride's path
ALARM Morning spoiler
ALBUM Home for photos or songs
ALERT On one's toes
ALIBI Suspect's "I was elsewhere"
ALIEN Flying saucer's pilot
ALIKE Hard to tell apart
ALIVE Kicking's partner
ALLEY Place for bowlers or stray cats
ALONE Without company
ALOUD How bedtime stories are read
ALTAR Where vows are exchanged
ALTER Take in, as trousers
AMBER Fossil resin
AMEND Revise, as a law
AMPLE More than enough
ANGEL Halo wearer
ANGER Seeing red
ANGLE It may be right or acute
ANKLE Joint in a sock
APPLE Newton's inspiration
APRON Cook's cover-up
ARENA Gladiator's workplace
ARGUE Have words
AROMA Bakery's free advertisement
ARROW Quiver item
ASIDE Remark meant for the audience
ATLAS Book with the world in it
ATTIC Room at the top
AWAKE No longer dreaming
AWARD Oscar or Tony
BACON Rashers
BADGE Sheriff's star
BAGEL Roll with a hole
BAKER One whose dozen is thirteen
BANJO Bluegrass strings
BARGE Canal carrier
BASIL Pesto herb
BASIN Bowl for washing
BATON Relay handoff
BEACH Sandcastle site
BEARD Chin warmer
BEAST Beauty's beloved
BEGAN Got started
BENCH Park seat
BERET Flat French cap
BERRY Ending for straw or goose
BIRCH Tree with papery bark
BISON Shaggy prairie grazer
BLADE Bit of grass, or of a skate
BLAME Point the finger at
BLAND In need of seasoning
BLANK Like a fresh page
BLAZE Roaring fire
BLEND Make a smoothie
BLINK Do it and you'll miss it
BLOOM Come into flower
BOARD Get on a train
BOAST Blow one's own trumpet
BONUS Little something extra
BRAIN Thinking cap's contents
BRAKE Pedal for second thoughts
BRAVE Lionhearted
BREAD Sandwich's outer limits
BRICK Third pig's building block
BRIDE Bouquet tosser
BRINE Pickle's bath
BROOM Witch's ride
BROTH What too many cooks spoil
BRUSH Painter's tool
CABIN Log home
CABLE Thick wire
CAMEL Ship of the desert
CANAL Venetian street
CANOE Boat to paddle
CARGO What the hold holds
CAROL December song
CARVE Slice the roast
CEDAR Tree on Lebanon's flag
CELLO Instrument held between the knees
CHAIN It has a weakest link
CHAIR Seat, or head of the meeting
CHALK Blackboard marker
CHARM Bracelet dangler
CHART Sailor's map
CHASE Run after
CHEAP Going for a song
CHEER Hip, hip, hooray
CHESS Game of kings and queens
CHEST Treasure holder
CHIEF Head of the tribe
CHILD Grown-up in training
CHIME Doorbell sound
CHOIR Singers in the stalls
CHORD Three notes at once
CHORE Washing up, for one
CIDER Drink from an orchard
CLAIM Prospector's stake
CLASS Teacher's audience
CLEAN Spotless
CLEAR Cloudless
CLERK Office record keeper
CLIFF Place for a hanger, in a serial
CLIMB Go up a ladder
CLOAK Dagger's partner
CLOCK It has a face and two hands
CLOSE Near, but no cigar
CLOUD It may have a silver lining
CLOWN Red-nosed performer
COACH Cinderella's pumpkin, until midnight
COAST Where land meets sea
COBRA Hooded snake
COCOA Bedtime mugful
COMET Halley's visitor
CORAL Reef builder
COUNT Dracula's title
COURT Place for tennis or trials
COVER Don't judge a book by it
CRANE Bird on a building site?
CRATE Slatted box
CREAM It rises to the top
CREEK Don't be up it without a paddle
CREST Top of a wave
CRIME Detective's concern
CRISP Like a fresh apple
CROWD Three, proverbially
CROWN Royal headgear
CRUMB Bit of Hansel's trail
CRUST Pizza's rim
CURVE Bend in the road
CYCLE Go by bike
DAILY Like most newspapers
DAIRY Milk farm
DAISY Flower for a chain
DANCE Waltz or tango
DEALT Handed out the cards
DECAL Stick-on design
DELAY Departure board's bad news
DELTA River's fan-shaped end
DENIM Jeans cloth
DENSE Tightly packed
DEPOT Where buses sleep
DIARY "Dear" book
DIGIT Finger or figure
DINER Roadside eatery
DIVER Pearl seeker
DODGE Sidestep
DONOR Blood giver
DOUGH It's kneaded
DOZEN Boxful of eggs
DRAIN Where bathwater goes
DRAMA Serious play
DREAM Night-time feature
DRESS Frock
DRIFT Bank of snow
DRILL Dentist's tool
DRINK Wet one's whistle
DRIVE Take the wheel
DRONE Male bee
DUNES Hills of sand
EAGER Raring to go
EAGLE Two under par
EARLY Like the bird that gets the worm
EARTH Third rock from the sun
EASEL Painter's stand
EATEN Gone from the plate
EIGHT Spider's leg count
ELBOW Joint that supplies grease
ELDER Senior, or a berry tree
ELECT Vote in
ELITE Cream of the crop
ELOPE Run off to wed
EMAIL Inbox arrival
EMBER Last glow of a fire
EMPTY Like the pessimist's half glass
ENEMY Foe
ENJOY Take pleasure in
ENTER Come in
EQUAL Neither more nor less
ERASE Rub out
ERROR Trial's partner
ESSAY Student's composition
EVENT Occasion
EXACT On the nose
EXTRA Face in a film crowd
FABLE Aesop's tale
FAINT Barely visible
FAIRY Tooth collector
FALSE Not true
FEAST Banquet
FENCE Where the undecided sit
FERRY Boat that goes back and forth
FEVER High temperature
FIELD Scarecrow's post
FINAL Last match of the cup
FIRST Gold medal position
FLAME Moth's temptation
FLASH Lightning's burst
FLEET Admiral's command
FLOAT Parade vehicle
FLOCK Shepherd's charge
FLOOD Noah's problem
FLOOR Ceiling's opposite
FLORA Fauna's partner
FLOUR Miller's output
FLUTE Instrument played sideways
FOCUS Sharpen the image
FORGE Smith's workshop
FRAME Picture's surround
FRESH Just picked
FRONT Back's opposite
FROST Jack who nips noses
FRUIT Orchard's yield
GENIE Lamp dweller
GHOST Haunted house resident
GIANT Beanstalk's top tenant
GLASS Cinderella's slipper material
GLIDE Fly without an engine
GLOBE Shakespeare's playhouse
GLOVE Hand warmer
GOOSE Layer of golden eggs
GRACE Words before a meal
GRADE Mark on a report card
GRAIN Speck of sand
GRAND Kind of piano
GRAPE Raisin, once
GRASS It's greener elsewhere
GRATE Shred cheese
GRAVY Sauce that comes by boat
GREAT Like Gatsby
GREEN Blue plus yellow
GREET Say hello to
GRILL Barbecue
GROAN Response to a pun
GROOM Man on the wedding cake
GUARD Sentry
GUEST Invited one
GUIDE Tour leader
HABIT Nun's wear, or a routine
HASTE It makes waste
HATCH Leave the egg
HAVEN Safe harbor
HEART Valentine shape
HEAVY Hard to lift
HEDGE Wall of a garden maze
HELLO First word on the phone
HERON Long-legged fisher
HINGE What a door swings on
HOBBY Spare-time pursuit
HONEY Pooh's weakness
HORSE Trojan gift
HOTEL Four houses later, in Monopoly
HOUND Baskerville beast
HOUSE It always wins, at a casino
HUMAN What it is to err
HYENA Laughing scavenger
IDEAL Just perfect
IDIOM "Piece of cake," for one
IGLOO Dome of snow
IMAGE What a mirror shows
INDEX List at the back of a book
INLET Narrow bay
INNER Kind of tube or circle
IRATE Hopping mad
IRONY A fire station burning down, say
ISLET Speck of land at sea
ISSUE One month's magazine
IVORY Ebony's keyboard partner
JEANS Denim trousers
JELLY Wobbly treat
JEWEL Gem
JOKER Wild card
JUDGE Gavel wielder
JUICE What's squeezed from an orange
KAYAK Boat that's the same both ways
KNEEL Prepare to be knighted
KNIFE Fork's partner
KOALA Eucalyptus eater
LABEL Tag on a jar
LADLE Soup server
LANCE Jouster's weapon
LARGE Size above medium
LASER Beam that cats chase
LASSO Cowboy's loop
LATCH Gate fastener
LATER Procrastinator's favorite time
LAUGH The best medicine, in a single dose
LAYER Tier of a cake
LEARN Pick up at school
LEASE Tenant's contract
LEAST Last but not this
LEAVE Head for the door
LEDGE Pigeon's perch
LEMON Sour yellow fruit
LEMUR Ring-tailed Madagascan
LEVEL Flat, from either end
LEVER Archimedes' earth mover
LIGHT It's at the end of the tunnel
LILAC Pale purple
LIMIT The sky, sometimes
LINEN Cloth from flax
LINER Ocean-going ship
LIVER Organ served with onions
LLAMA Andean pack animal
LOCAL From around here
LODGE Beaver's home
LOOSE Like a wobbly tooth
LOTUS Yoga position
LOYAL True-blue
LUNAR Of the moon
LUNCH Midday meal
MAGIC Rabbit-from-a-hat business
MANGO Chutney fruit
MANOR Lord's house
MAPLE Syrup tree
MARCH Month of the mad hare
MARSH Soggy ground
MATCH It's struck for a light
MAYOR Town hall boss
MEDAL Olympian's prize
MELON Honeydew, for one
MERIT Deserve
METAL Tin or iron
METER Taxi's ticker
METRO Paris subway
MINER Worker in a pit
MINOR Like a sad key
MISER Scrooge
MODEL Catwalk walker
MOIST Slightly damp
MOLAR Back tooth
MONEY It doesn't grow on trees
MONTH Calendar page
MOOSE Antlered Canadian
MORAL Fable's last line
MOTEL Roadside stopover
MOTOR Engine
MOUSE Clicker, or squeaker
MOUTH Where a river ends
MOVIE Popcorn accompaniment
MURAL Wall painting
MUSIC The food of love
NASAL Through the nose
NAVAL Of warships
NERVE Audacity
NEVER When pigs fly
NIECE Brother's daughter
NIGHT Owl's working hours
NOBLE Like neon or a duke
NOISE Racket
NORTH Where the needle points
NOTES What students take
NOVEL New, or a long story
NURSE Ward worker
OASIS Desert watering hole
OCEAN Pacific, for one
OFFER Bid
OLIVE Martini garnish
ONION Tearjerker in the kitchen
ONSET Beginning
OPERA Carmen or Aida
ORBIT Moon's path
ORDER What a waiter takes
ORGAN Church instrument
OTHER Not this one
OTTER Playful river swimmer
OUNCE Sixteenth of a pound
OUTER Kind of space
OWNER Deed holder
PAINT It's dull to watch it dry
PANDA Bamboo muncher
PANEL Row of judges
PAPER It beats rock
PARTY Birthday bash
PASTA Penne or fusilli
PASTE Copy's follower
PATCH Pirate's eyewear
PAUSE Button with two bars
PEACE What a dove stands for
PEACH James's giant fruit
PEARL Oyster's treasure
PECAN Pie nut
PEDAL Cyclist's footrest
PENNY Price of your thoughts
PERCH Parrot's seat
PETAL "Loves me not" piece
PHASE Full moon, for one
PHONE It rings in your pocket
PHOTO Snapshot
PIANO It has 88 keys
PIECE Jigsaw unit
PILOT Cockpit occupant
PINCH Bit of salt
PITCH Put up a tent
PIZZA Naples specialty
PLACE Spot
PLAIN Unadorned
PLANE Jet, or a carpenter's tool
PLANK Pirate's one-way walk
PLANT Fern or factory
PLATE Dinner dish
PLEAT Fold in a kilt
POINT Sharp end
POLAR Like a white bear
PORCH Place for a rocking chair
POUND Sixteen ounces
POWER What an outage cuts
PRESS Reporters, collectively
PRICE Figure on a tag
PRIDE Family of lions
PRIME Like 2, 3, 5 and 7
PRINT The fine part of a contract
PRISM Rainbow maker
PRIZE Winner's reward
PROOF It's in the pudding
PROSE It isn't poetry
PROUD Like a peacock
PRUNE Dried plum
PULSE Beat at the wrist
PUPIL Student in your eye?
PURSE Coin holder
QUEEN Hive's monarch
QUEST Knight's mission
QUIET Library rule
QUILT Patchwork cover
RADAR Blip spotter
RADIO Wireless
RAISE Poker move, or a pay boost
RANCH Cattle farm
RANGE Line of mountains
RAPID Swift
RAVEN Poe's "Nevermore" bird
RAZOR Occam's tool
REACH Arm's length
REACT Respond
READY Word before "set, go"
REALM Kingdom
REBEL One without a cause, in film
RECAP Quick summary
REIGN Time on the throne
RELAX Put your feet up
RELAY Race with a baton
RELIC Ancient remnant
RENEW Keep a library book longer
REPLY Write back
RESET Put back to zero
RESIN Pine's sticky stuff
RHINO Horned heavyweight
RHYME Moon, to June
RIDER One in the saddle
RIDGE Mountain's spine
RIGHT Ninety-degree kind of angle
RINSE Step between lather and repeat
RIPEN Turn from green to red
RISEN Like dough that's ready
RIVAL Competitor
RIVER It has banks but no money
ROAST Sunday dinner
ROBIN Batman's bird
ROBOT Mechanical worker
RODEO Bronco show
ROOST Where chickens come home to
ROSES Valentine's dozen
ROUND Like a ball
ROUTE Way to go
ROYAL Fit for a king
RULER Monarch with inches?
RURAL Out in the country
SAINT Patrick or Valentine
SALAD Caesar, for one
SALON Hairdresser's shop
SALSA Dip or dance
SATIN Glossy fabric
SAUCE Ketchup or pesto
SAUNA Finnish hot spot
SCALE Do, re, mi and the rest
SCARE Say "Boo!" to
SCARF Snowman's neckwear
SCENE Part of an act
SCENT Bloodhound's lead
SCONE Cream tea staple
SCOOP Ice cream serving
SCORE Twenty
SCOUT One who's always prepared
SEVEN Number of deadly sins
SHADE Parasol's gift
SHAKE Rattle and roll's partner
SHAPE Pentagon, for one
SHARE Go halves
SHARK Jaws, for one
SHARP Flat's opposite
SHEAR Clip a sheep
SHEEP What insomniacs count
SHEET Simple ghost costume
SHELF Book's resting place
SHELL Snail's mobile home
SHINE Rise's morning partner
SHIRT Top with a collar
SHORE Where she sells seashells
SHORT Like the unlucky straw
SIREN Ambulance's wail
SKATE Glide on ice
SKIRT Kilt's cousin
SLATE Roofing stone
SLEEP Forty winks
SLEET Icy rain
SLICE Pizza portion
SLIDE Playground chute
SLOPE Skier's hill
SLOTH Slowest of the deadly sins
SMART Clever
SMILE Mona Lisa's mystery
SMOKE Sure sign of fire
SNACK Bite between meals
SNAIL Slow kind of mail
SNAKE Ladder's opposite, in a game
SNARE Trap, or a drum
SNORE Sleeper's racket
SOLAR Powered by the sun
SOLID Neither liquid nor gas
SOLVE Crack, as a puzzle
SONAR Submarine's ears
SOUND Safe's partner
SOUTH Where swallows winter
SPACE The final frontier
SPADE Digger in a deck of cards
SPARE Tire in the trunk
SPARK Start of a fire
SPEAR Asparagus piece
SPELL Witch's work
SPEND Part with money
SPICE Variety, to life
SPINE Book's backbone
SPOON The dish ran away with it
SPORT Tennis or rugby
STAGE All the world, to Shakespeare
STAIN Spill's souvenir
STAIR One step of a flight
STALE Like last week's bread
STAMP Envelope's corner piece
STAND Get to your feet
STARE Look without blinking
START Square one
STATE Texas or Ohio
STEAK It may be rare
STEAL Pinch
STEAM Kettle's breath
STEEL Superman's metal
STEEP Like a hard climb
STEER Take the helm
STERN Back of a boat
STONE It gathers no moss, if rolling
STOOL Seat at a bar
STORE Shop
STORK Baby's courier
STORM It follows the calm
STORY Bedtime request
STOVE Kitchen range
STRAW The last one breaks a camel's back
SUGAR Spoonful for the medicine
SWEET Like honey
SWING Playground pendulum
SWORD Excalibur, for one
SYRUP Pancake topper
TABLE It has legs but can't walk
TALON Eagle's claw
TANGO It takes two
TASTE One of five senses
TEACH Give lessons
TEASE Poke fun at
TEETH Comb's row
TEMPO Musical pace
TENOR Pavarotti, for one
TENSE Past, present or future
THIEF Light-fingered one
THORN Rose's defense
THREE Number of blind mice
THUMB Hitchhiker's digit
TIARA Princess's headband
TIGER Big cat with stripes
TIMER Egg boiler's aid
TIRED Ready for bed
TITLE Words on a book's spine
TOAST Breakfast slice, or wedding speech
TODAY Yesterday's tomorrow
TOKEN Board game piece
TONIC Gin's partner
TOOTH Fairy's purchase
TOPIC Subject
TORCH Olympic flame carrier
TOTAL Bottom line
TOWEL It gets wetter as it dries
TOWER Pisa's leaner
TRACE Copy through thin paper
TRACK Train's path
TRADE Swap
TRAIL Hiker's path
TRAIN Bride's follower, or commuter's ride
TREAD Tire's pattern
TREAT Trick's alternative
TREND Passing fashion
TRIAL Day in court
TRIBE Clan
TRICK Magician's feat
TROUT Rainbow fish
TRUCE Pause in fighting
TRUNK Elephant's nose
TRUTH Dare's alternative
TULIP Dutch bloom
TUNER Piano's visitor
TUTOR Private teacher
TWICE How often lightning doesn't strike
TWINE Garden string
UNCLE Aunt's husband
UNDER Beneath
UNION Workers' group
UNITE Join together
UNTIE Loosen a knot
UPSET Underdog's win
URBAN Of the city
USHER One who shows you to your seat
VALET One who parks your car
VALUE Worth
VAULT Bank's strongroom
VERSE Chorus's neighbor
VIDEO Moving pictures
VILLA Roman country house
VIOLA Violin's big sister
VISIT Drop in on
VOICE What laryngitis takes
VOWEL A, E, I, O or U
WAFER Thin crisp biscuit
WAGON Pioneer's ride
WAIST Belt's place
WALTZ Dance in three-four time
WASTE Squander
WATCH Wrist ticker
WATER Melted ice
WEAVE Work at a loom
WHALE Moby Dick, for one
WHEAT Flour grain
WHEEL It needn't be reinvented
WHISK Egg beater
WHITE First to move, in chess
WITCH Broomstick pilot
WOMAN Grown-up girl
WORLD Your oyster, they say
WRIST Bracelet's place
WRITE Put pen to paper
YACHT Millionaire's boat
YEAST It gets a rise out of dough
YIELD Give way
YOUNG Wet behind the ears
ZEBRA Horse in pajamas?
