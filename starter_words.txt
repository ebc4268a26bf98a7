;;; A starter list of everyday English words, in the format of the CMU Pronouncing Dictionary.
;;; The pronunciations are General American, written by hand and without stress.
;;; Words are chosen from the top, so changing or inserting one changes what later words mean.
;;; Numbers and directions are left out on purpose, but some words of fire radio are here: "snorkel",
;;; "window" and "balcony" are chosen, and "service" and "rapid" are taken for "circus" and "rabbit".

tiger T AY G ER
lemon L EH M AH N
pencil P EH N S AH L
rabbit R AE B AH T
guitar G IH T AA R
walnut W AO L N AH T
dolphin D AA L F AH N
biscuit B IH S K AH T
magnet M AE G N AH T
velvet V EH L V AH T
banana B AH N AE N AH
trumpet T R AH M P AH T
penguin P EH NG G W AH N
cactus K AE K T AH S
jacket JH AE K AH T
monkey M AH NG K IY
spider S P AY D ER
window W IH N D OW
tulip T UW L AH P
zebra Z IY B R AH
tomato T AH M EY T OW
tomato(2) T AH M AA T OW
umbrella AH M B R EH L AH
elephant EH L AH F AH N T
kangaroo K AE NG G ER UW
octopus AA K T AH P UH S
piano P IY AE N OW
violin V AY AH L IH N
giraffe JH ER AE F
lobster L AA B S T ER
sandwich S AE N D W IH CH
acorn EY K AO R N
acrobat AE K R AH B AE T
admiral AE D M ER AH L
album AE L B AH M
alphabet AE L F AH B EH T
almond AA M AH N D
almond(2) AA L M AH N D
anchor AE NG K ER
angel EY N JH AH L
antelope AE N T AH L OW P
apricot EY P R AH K AA T
apricot(2) AE P R AH K AA T
apron EY P R AH N
archer AA R CH ER
armchair AA R M CH EH R
artichoke AA R T AH CH OW K
artist AA R T AH S T
astronaut AE S T R AH N AA T
athlete AE TH L IY T
atlas AE T L AH S
author AO TH ER
avocado AE V AH K AA D OW
baboon B AE B UW N
backpack B AE K P AE K
badger B AE JH ER
bagel B EY G AH L
bagpipe B AE G P AY P
balcony B AE L K AH N IY
ballet B AE L EY
bamboo B AE M B UW
banjo B AE N JH OW
banquet B AE NG K W AH T
barber B AA R B ER
baseball B EY S B AO L
bathtub B AE TH T AH B
beehive B IY HH AY V
bicycle B AY S IH K AH L
blanket B L AE NG K AH T
blossom B L AA S AH M
blueberry B L UW B EH R IY
bookcase B UH K K EY S
boomerang B UW M ER AE NG
bracelet B R EY S L AH T
breakfast B R EH K F AH S T
broccoli B R AA K AH L IY
broomstick B R UW M S T IH K
brownie B R AW N IY
buffalo B AH F AH L OW
bugle B Y UW G AH L
bulldog B UH L D AO G
bungalow B AH NG G AH L OW
burrito B ER IY T OW
butterfly B AH T ER F L AY
cabbage K AE B IH JH
calendar K AE L AH N D ER
camel K AE M AH L
camera K AE M ER AH
canary K AH N EH R IY
canoe K AH N UW
cantaloupe K AE N T AH L OW P
caramel K EH R AH M AH L
cardigan K AA R D IH G AH N
carnival K AA R N AH V AH L
carpenter K AA R P AH N T ER
cartoon K AA R T UW N
cashew K AE SH UW
catalog K AE T AH L AO G
caterpillar K AE T ER P IH L ER
cathedral K AH TH IY D R AH L
celery S EH L ER IY
cello CH EH L OW
centipede S EH N T AH P IY D
champion CH AE M P IY AH N
chandelier SH AE N D AH L IH R
chariot CH EH R IY AH T
cheddar CH EH D ER
cheesecake CH IY Z K EY K
chestnut CH EH S N AH T
chicken CH IH K AH N
chimpanzee CH IH M P AE N Z IY
chipmunk CH IH P M AH NG K
chocolate CH AO K L AH T
chopstick CH AA P S T IH K
cinema S IH N AH M AH
circus S ER K AH S
clarinet K L EH R AH N EH T
classroom K L AE S R UW M
clover K L OW V ER
cobra K OW B R AH
cobweb K AA B W EH B
coconut K OW K AH N AH T
coffee K AO F IY
comedy K AA M AH D IY
computer K AH M P Y UW T ER
concert K AA N S ER T
confetti K AH N F EH T IY
corduroy K AO R D ER OY
corkscrew K AO R K S K R UW
costume K AA S T UW M
cowboy K AW B OY
coyote K AY OW T IY
cranberry K R AE N B EH R IY
crayon K R EY AA N
cricket K R IH K AH T
crocodile K R AA K AH D AY L
crossword K R AO S W ER D
crystal K R IH S T AH L
cucumber K Y UW K AH M B ER
cupcake K AH P K EY K
custard K AH S T ER D
daffodil D AE F AH D IH L
daisy D EY Z IY
dandelion D AE N D AH L AY AH N
dentist D EH N T IH S T
detective D IH T EH K T IH V
diamond D AY M AH N D
dictionary D IH K SH AH N EH R IY
dinosaur D AY N AH S AO R
diploma D IH P L OW M AH
disco D IH S K OW
domino D AA M AH N OW
doorbell D AO R B EH L
dragon D R AE G AH N
drummer D R AH M ER
duckling D AH K L IH NG
dungeon D AH N JH AH N
eagle IY G AH L
earring IH R IH NG
eclipse IH K L IH P S
eggplant EH G P L AE N T
elbow EH L B OW
emerald EH M R AH L D
emperor EH M P ER ER
envelope EH N V AH L OW P
eraser IH R EY S ER
espresso EH S P R EH S OW
eyebrow AY B R AW
fabric F AE B R IH K
falcon F AE L K AH N
festival F EH S T AH V AH L
fiddle F IH D AH L
flamingo F L AH M IH NG G OW
football F UH T B AO L
fortune F AO R CH AH N
freckle F R EH K AH L
frisbee F R IH Z B IY
furniture F ER N IH CH ER
galaxy G AE L AH K S IY
gargoyle G AA R G OY L
garlic G AA R L IH K
gazebo G AH Z IY B OW
gazelle G AH Z EH L
genius JH IY N Y AH S
ginger JH IH N JH ER
gladiator G L AE D IY EY T ER
goblin G AA B L IH N
goldfish G OW L D F IH SH
gondola G AA N D AH L AH
gorilla G ER IH L AH
granola G R AH N OW L AH
grapefruit G R EY P F R UW T
gravy G R EY V IY
greyhound G R EY HH AW N D
gymnast JH IH M N AH S T
haircut HH EH R K AH T
halibut HH AE L AH B AH T
hamburger HH AE M B ER G ER
hammock HH AE M AH K
hamster HH AE M S T ER
handshake HH AE N D SH EY K
harmonica HH AA R M AA N IH K AH
harpoon HH AA R P UW N
harvest HH AA R V AH S T
hazelnut HH EY Z AH L N AH T
hedgehog HH EH JH HH AA G
hexagon HH EH K S AH G AA N
hippo HH IH P OW
holiday HH AA L AH D EY
homework HH OW M W ER K
honeymoon HH AH N IY M UW N
horseshoe HH AO R S SH UW
hyena HH AY IY N AH
iceberg AY S B ER G
icicle AY S IH K AH L
igloo IH G L UW
iguana IH G W AA N AH
insect IH N S EH K T
ivory AY V ER IY
jaguar JH AE G W AA R
jasmine JH AE Z M AH N
javelin JH AE V AH L AH N
jellyfish JH EH L IY F IH SH
jigsaw JH IH G S AO
jockey JH AA K IY
journal JH ER N AH L
juggler JH AH G L ER
jukebox JH UW K B AA K S
jupiter JH UW P AH T ER
karate K ER AA T IY
kayak K AY AE K
ketchup K EH CH AH P
keyboard K IY B AO R D
kimono K AH M OW N OW
kingdom K IH NG D AH M
kiwi K IY W IY
koala K OW AA L AH
ladybug L EY D IY B AH G
lampshade L AE M P SH EY D
laptop L AE P T AA P
lasagna L AH Z AA N Y AH
laundry L AO N D R IY
lavender L AE V AH N D ER
leopard L EH P ER D
leprechaun L EH P R AH K AA N
library L AY B R EH R IY
licorice L IH K ER IH SH
lilac L AY L AE K
limousine L IH M AH Z IY N
lipstick L IH P S T IH K
lollipop L AA L IY P AA P
lullaby L AH L AH B AY
luggage L AH G AH JH
macaroni M AE K ER OW N IY
magazine M AE G AH Z IY N
magician M AH JH IH SH AH N
magnolia M AE G N OW L Y AH
magpie M AE G P AY
mahogany M AH HH AA G AH N IY
mandolin M AE N D AH L IH N
mango M AE NG G OW
marathon M EH R AH TH AA N
marigold M EH R AH G OW L D
marmalade M AA R M AH L EY D
marshmallow M AA R SH M EH L OW
mascot M AE S K AA T
mattress M AE T R AH S
mayonnaise M EY AH N EY Z
meatball M IY T B AO L
melody M EH L AH D IY
mermaid M ER M EY D
microscope M AY K R AH S K OW P
milkshake M IH L K SH EY K
molecule M AA L AH K Y UW L
mongoose M AA NG G UW S
mosaic M OW Z EY IH K
mosquito M AH S K IY T OW
muffin M AH F AH N
museum M Y UW Z IY AH M
mushroom M AH SH R UW M
mustache M AH S T AE SH
mystery M IH S T ER IY
napkin N AE P K IH N
necklace N EH K L AH S
nectarine N EH K T ER IY N
neptune N EH P T UW N
newspaper N UW Z P EY P ER
nightingale N AY T IH NG G EY L
noodle N UW D AH L
notebook N OW T B UH K
nutmeg N AH T M EH G
nylon N AY L AA N
oatmeal OW T M IY L
olive AA L IH V
omelet AA M L AH T
onion AH N Y AH N
opera AA P R AH
orchestra AO R K AH S T R AH
oregano ER EH G AH N OW
origami AO R IY G AA M IY
ornament AO R N AH M AH N T
ostrich AA S T R IH CH
oyster OY S T ER
paintbrush P EY N T B R AH SH
pajamas P AH JH AA M AH Z
pajamas(2) P AH JH AE M AH Z
pancake P AE N K EY K
panther P AE N TH ER
papaya P AH P AY AH
paprika P AE P R IY K AH
parakeet P EH R AH K IY T
parsley P AA R S L IY
passport P AE S P AO R T
pastry P EY S T R IY
peacock P IY K AA K
peanut P IY N AH T
pelican P EH L AH K AH N
pendulum P EH N JH AH L AH M
peppermint P EH P ER M IH N T
perfume P ER F Y UW M
petunia P AH T UW N Y AH
pharaoh F EH R OW
photograph F OW T AH G R AE F
picnic P IH K N IH K
pineapple P AY N AE P AH L
pirate P AY R AH T
pistachio P AH S T AE SH IY OW
pizza P IY T S AH
platypus P L AE T AH P UH S
plumber P L AH M ER
poetry P OW AH T R IY
poncho P AA N CH OW
popcorn P AA P K AO R N
porcupine P AO R K Y AH P AY N
porridge P AO R AH JH
portrait P AO R T R AH T
postcard P OW S T K AA R D
pretzel P R EH T S AH L
princess P R IH N S EH S
professor P R AH F EH S ER
pudding P UH D IH NG
pumpkin P AH M P K IH N
pyramid P IH R AH M IH D
python P AY TH AA N
raccoon R AE K UW N
radish R AE D IH SH
rainbow R EY N B OW
raisin R EY Z IH N
raspberry R AE Z B EH R IY
ravioli R AE V IY OW L IY
recipe R EH S AH P IY
rectangle R EH K T AE NG G AH L
referee R EH F ER IY
reindeer R EY N D IH R
reptile R EH P T AY L
rhino R AY N OW
rhubarb R UW B AA R B
robot R OW B AA T
rodeo R OW D IY OW
rooster R UW S T ER
rosemary R OW Z M EH R IY
ruby R UW B IY
safari S AH F AA R IY
saffron S AE F R AH N
sailboat S EY L B OW T
salad S AE L AH D
salami S AH L AA M IY
samurai S AE M ER AY
sapphire S AE F AY ER
sardine S AA R D IY N
sausage S AO S IH JH
saxophone S AE K S AH F OW N
scarecrow S K EH R K R OW
scissors S IH Z ER Z
scorpion S K AO R P IY AH N
sculpture S K AH L P CH ER
seahorse S IY HH AO R S
seashell S IY SH EH L
seaweed S IY W IY D
sesame S EH S AH M IY
shampoo SH AE M P UW
shamrock SH AE M R AA K
shoelace SH UW L EY S
skateboard S K EY T B AO R D
skeleton S K EH L AH T AH N
slipper S L IH P ER
snorkel S N AO R K AH L
snowflake S N OW F L EY K
sofa S OW F AH
sombrero S AA M B R EH R OW
souvenir S UW V AH N IH R
soybean S OY B IY N
spaceship S P EY S SH IH P
spaghetti S P AH G EH T IY
sparrow S P EH R OW
spatula S P AE CH AH L AH
spinach S P IH N AH CH
squirrel S K W ER AH L
stadium S T EY D IY AH M
stapler S T EY P L ER
starfish S T AA R F IH SH
statue S T AE CH UW
stingray S T IH NG R EY
strawberry S T R AO B EH R IY
submarine S AH B M ER IY N
sugar SH UH G ER
suitcase S UW T K EY S
sunflower S AH N F L AW ER
sushi S UW SH IY
sweater S W EH T ER
symphony S IH M F AH N IY
tablecloth T EY B AH L K L AO TH
taco T AA K OW
tadpole T AE D P OW L
tambourine T AE M B ER IY N
tapestry T AE P AH S T R IY
tarantula T ER AE N CH AH L AH
teapot T IY P AA T
teaspoon T IY S P UW N
telescope T EH L AH S K OW P
tennis T EH N AH S
termite T ER M AY T
theater TH IY AH T ER
thimble TH IH M B AH L
toaster T OW S T ER
toboggan T AH B AA G AH N
tofu T OW F UW
toothbrush T UW TH B R AH SH
topaz T OW P AE Z
tortilla T AO R T IY AH
tortoise T AO R T AH S
toucan T UW K AE N
trampoline T R AE M P AH L IY N
trapeze T R AE P IY Z
treasure T R EH ZH ER
triangle T R AY AE NG G AH L
trombone T R AA M B OW N
trophy T R OW F IY
trousers T R AW Z ER Z
turkey T ER K IY
turnip T ER N AH P
turquoise T ER K W OY Z
tuxedo T AH K S IY D OW
tweezers T W IY Z ER Z
typewriter T AY P R AY T ER
ukulele Y UW K AH L EY L IY
unicorn Y UW N IH K AO R N
utensil Y UW T EH N S AH L
vacuum V AE K Y UW M
valentine V AE L AH N T AY N
vampire V AE M P AY R
vanilla V AH N IH L AH
vegetable V EH JH T AH B AH L
viking V AY K IH NG
vinegar V IH N AH G ER
vitamin V AY T AH M AH N
volleyball V AA L IY B AO L
voyage V OY AH JH
vulture V AH L CH ER
waffle W AA F AH L
waitress W EY T R AH S
walrus W AO L R AH S
wardrobe W AO R D R OW B
wheelbarrow W IY L B EH R OW
whisker W IH S K ER
wizard W IH Z ER D
wombat W AA M B AE T
woodpecker W UH D P EH K ER
xylophone Z AY L AH F OW N
yoga Y OW G AH
yogurt Y OW G ER T
zipper Z IH P ER
zodiac Z OW D IY AE K
zucchini Z UW K IY N IY
abacus AE B AH K AH S
accordion AH K AO R D IY AH N
albatross AE L B AH T R AA S
alligator AE L AH G EY T ER
alpaca AE L P AE K AH
amethyst AE M AH TH IH S T
anchovy AE N CH OW V IY
anteater AE N T IY T ER
aquarium AH K W EH R IY AH M
armadillo AA R M AH D IH L OW
asparagus AH S P EH R AH G AH S
asteroid AE S T ER OY D
badminton B AE D M IH N T AH N
baguette B AE G EH T
bakery B EY K ER IY
ballerina B AE L ER IY N AH
bandanna B AE N D AE N AH
barnacle B AA R N AH K AH L
barracuda B EH R AH K UW D AH
basket B AE S K AH T
bassoon B AH S UW N
begonia B IH G OW N Y AH
billiards B IH L Y ER D Z
birthday B ER TH D EY
blackbird B L AE K B ER D
blacksmith B L AE K S M IH TH
bobsled B AA B S L EH D
bonsai B AA N S AY
bouquet B UW K EY
bridesmaid B R AY D Z M EY D
briefcase B R IY F K EY S
bullfrog B UH L F R AA G
bumblebee B AH M B AH L B IY
butler B AH T L ER
buttercup B AH T ER K AH P
caboose K AH B UW S
calculator K AE L K Y AH L EY T ER
cappuccino K AE P AH CH IY N OW
caribou K EH R IH B UW
carnation K AA R N EY SH AH N
cartwheel K AA R T W IY L
casino K AH S IY N OW
casserole K AE S ER OW L
catfish K AE T F IH SH
cauliflower K AA L AH F L AW ER
cereal S IH R IY AH L
chameleon K AH M IY L IY AH N
checkers CH EH K ER Z
chickpea CH IH K P IY
chinchilla CH IH N CH IH L AH
chowder CH AW D ER
chutney CH AH T N IY
cilantro S IH L AA N T R OW
clothespin K L OW Z P IH N
coleslaw K OW L S L AA
condor K AA N D AO R
cornbread K AO R N B R EH D
croissant K W AA S AA N T
croquet K R OW K EY
crouton K R UW T AA N
cupid K Y UW P IH D
cyclops S AY K L AA P S
dalmatian D AE L M EY SH AH N
denim D EH N AH M
dishwasher D IH SH W AA SH ER
dollhouse D AA L HH AW S
doormat D AO R M AE T
dumpling D AH M P L IH NG
earthworm ER TH W ER M
eggnog EH G N AA G
elastic IH L AE S T IH K
emu IY M Y UW
enchilada EH N CH IH L AA D AH
equator IH K W EY T ER
escalator EH S K AH L EY T ER
falafel F AH L AA F AH L
fedora F AH D AO R AH
fiesta F IY EH S T AH
fingerprint F IH NG G ER P R IH N T
flounder F L AW N D ER
fondue F AA N D UW
gardenia G AA R D IY N Y AH
geranium JH ER EY N IY AH M
gerbil JH ER B AH L
glossary G L AA S ER IY
goulash G UW L AA SH
graffiti G R AH F IY T IY
grasshopper G R AE S HH AA P ER
gravity G R AE V AH T IY
guacamole G W AA K AH M OW L IY
gumdrop G AH M D R AA P
handbag HH AE N D B AE G
harpsichord HH AA R P S IH K AO R D
hibiscus HH AY B IH S K AH S
hologram HH AA L AH G R AE M
hopscotch HH AA P S K AA CH
hourglass AW ER G L AE S
hummingbird HH AH M IH NG B ER D
husky HH AH S K IY
hyacinth HH AY AH S IH N TH
indigo IH N D AH G OW
inventor IH N V EH N T ER
jackpot JH AE K P AA T
jalapeno HH AA L AH P EY N Y OW
jamboree JH AE M B ER IY
janitor JH AE N AH T ER
jewelry JH UW AH L R IY
joystick JH OY S T IH K
judo JH UW D OW
kaleidoscope K AH L AY D AH S K OW P
karaoke K EH R IY OW K IY
kazoo K AH Z UW
keyhole K IY HH OW L
kingfisher K IH NG F IH SH ER
kumquat K AH M K W AA T
labyrinth L AE B ER IH N TH
lacrosse L AH K R AO S
leotard L IY AH T AA R D
limerick L IH M ER IH K
linguine L IH NG G W IY N IY
locksmith L AA K S M IH TH
lottery L AA T ER IY
lunchbox L AH N CH B AA K S
mackerel M AE K ER AH L
magenta M AH JH EH N T AH
manatee M AE N AH T IY
marzipan M AA R Z IH P AE N
matador M AE T AH D AO R
medallion M AH D AE L Y AH N
meerkat M IH R K AE T
metronome M EH T R AH N OW M
microwave M AY K R AH W EY V
mistletoe M IH S AH L T OW
moccasin M AA K AH S AH N
molasses M AH L AE S AH Z
monopoly M AH N AA P AH L IY
mousetrap M AW S T R AE P
mozzarella M AA T S ER EH L AH
musketeer M AH S K AH T IH R
narwhal N AA R W AA L
nebula N EH B Y AH L AH
necktie N EH K T AY
ninja N IH N JH AH
nutcracker N AH T K R AE K ER
oasis OW EY S IH S
obelisk AA B AH L IH S K
odyssey AA D AH S IY
orangutan AO R AE NG AH T AE N
pagoda P AH G OW D AH
pantomime P AE N T AH M AY M
parmesan P AA R M AH Z AA N
parsnip P AA R S N IH P
partridge P AA R T R IH JH
pegasus P EH G AH S AH S
pepperoni P EH P ER OW N IY
persimmon P ER S IH M AH N
pheasant F EH Z AH N T
piccolo P IH K AH L OW
pilgrim P IH L G R AH M
pinwheel P IH N W IY L
piranha P ER AA N AH
plankton P L AE NG K T AH N
pluto P L UW T OW
pomegranate P AA M AH G R AE N AH T
ponytail P OW N IY T EY L
porcelain P AO R S AH L AH N
primrose P R IH M R OW Z
quartet K W AO R T EH T
risotto R IH Z AO T OW
rucksack R AH K S AE K
salamander S AE L AH M AE N D ER
salsa S AA L S AH
scrapbook S K R AE P B UH K
sheepdog SH IY P D AO G
shortbread SH AO R T B R EH D
silkworm S IH L K W ER M
slingshot S L IH NG SH AA T
smoothie S M UW DH IY
snapdragon S N AE P D R AE G AH N
somersault S AH M ER S AO L T
soprano S AH P R AE N OW
spaniel S P AE N Y AH L
stallion S T AE L Y AH N
stopwatch S T AA P W AA CH
strudel S T R UW D AH L
sundial S AH N D AY L
swimsuit S W IH M S UW T
swordfish S AO R D F IH SH
tapioca T AE P IY OW K AH
teriyaki T EH R IY AA K IY
thesaurus TH AH S AO R AH S
tiara T IY AA R AH
tightrope T AY T R OW P
toadstool T OW D S T UW L
toothpaste T UW TH P EY S T
tugboat T AH G B OW T
turtleneck T ER T AH L N EH K
umpire AH M P AY ER
wallaby W AA L AH B IY
wallpaper W AO L P EY P ER
wasabi W AA S AA B IY
werewolf W EH R W UH L F
wishbone W IH SH B OW N
wolverine W UH L V ER IY N
yardstick Y AA R D S T IH K
yodel Y OW D AH L
zeppelin Z EH P AH L IH N
zookeeper Z UW K IY P ER

;;; Words that a crew might hear in place of those above.

tighter T AY T ER
timer T AY M ER
linen L IH N AH N
lemons L EH M AH N Z
pretzels P R EH T S AH L Z
pencils P EH N S AH L Z
stencil S T EH N S AH L
rapid R AE P AH D
rabid R AE B AH D
habit HH AE B AH T
guitars G IH T AA R Z
wallet W AO L AH T
brisket B R IH S K AH T
magnate M AE G N EY T
maggot M AE G AH T
crumpet K R AH M P AH T
packet P AE K AH T
donkey D AA NG K IY
money M AH N IY
cider S AY D ER
widow W IH D OW
julep JH UW L AH P
libra L IY B R AH
mobster M AA B S T ER
anger AE NG G ER
manatees M AE N AH T IY Z
serial S IH R IY AH L
bazaar B AH Z AA R
roster R AA S T ER
poster P OW S T ER
mustard M AH S T ER D
lizard L IH Z ER D
pleasure P L EH ZH ER
pleasant P L EH Z AH N T
biking B AY K IH NG
culture K AH L CH ER
whisper W IH S P ER
symbol S IH M B AH L
poodle P UW D AH L
reason R IY Z AH N
dragging D R AE G IH NG
lazy L EY Z IY
toffee T AO F IY
kitchen K IH CH AH N
service S ER V AH S
beagle B IY G AH L
harbor HH AA R B ER

;;; More words, so that a million squares can have four check words.

acrylic AH K R IH L IH K
adventure AE D V EH N CH ER
aftershave AE F T ER SH EY V
algebra AE L JH AH B R AH
ambassador AE M B AE S AH D ER
anniversary AE N AH V ER S ER IY
apostrophe AH P AA S T R AH F IY
appetizer AE P AH T AY Z ER
applesauce AE P AH L S AO S
architect AA R K AH T EH K T
arithmetic ER IH TH M AH T IH K
babysitter B EY B IY S IH T ER
backgammon B AE K G AE M AH N
ballroom B AO L R UW M
baritone B EH R AH T OW N
bartender B AA R T EH N D ER
beanstalk B IY N S T AO K
bedspread B EH D S P R EH D
binoculars B AH N AA K Y AH L ER Z
biology B AY AA L AH JH IY
breadcrumb B R EH D K R AH M
brontosaurus B R AA N T AH S AO R AH S
brochure B R OW SH UH R
buttermilk B AH T ER M IH L K
butterscotch B AH T ER S K AA CH
candlestick K AE N D AH L S T IH K
cardboard K AA R D B AO R D
celebrity S AH L EH B R AH T IY
ceremony S EH R AH M OW N IY
certificate S ER T IH F AH K AH T
chalkboard CH AO K B AO R D
cheerleader CH IH R L IY D ER
clementine K L EH M AH N T AY N
clipboard K L IH P B AO R D
conductor K AH N D AH K T ER
constellation K AA N S T AH L EY SH AH N
coriander K AO R IY AE N D ER
cornflakes K AO R N F L EY K S
cosmetics K AA Z M EH T IH K S
couscous K UW S K UW S
cufflink K AH F L IH NG K
daydream D EY D R IY M
decoration D EH K ER EY SH AH N
deodorant D IY OW D ER AH N T
detergent D IH T ER JH AH N T
diagram D AY AH G R AE M
documentary D AA K Y AH M EH N T ER IY
dustpan D AH S T P AE N
earmuffs IH R M AH F S
embroidery EH M B R OY D ER IY
eucalyptus Y UW K AH L IH P T AH S
experiment IH K S P EH R AH M AH N T
explorer IH K S P L AO R ER
fairytale F EH R IY T EY L
figurine F IH G Y ER IY N
fisherman F IH SH ER M AH N
flapjack F L AE P JH AE K
florist F L AO R IH S T
flowerpot F L AW ER P AA T
fruitcake F R UW T K EY K
geography JH IY AA G R AH F IY
goalkeeper G OW L K IY P ER
godmother G AA D M AH DH ER
gooseberry G UW S B EH R IY
graduation G R AE JH UW EY SH AH N
groceries G R OW S ER IY Z
groundhog G R AW N D HH AA G
hairbrush HH EH R B R AH SH
hairdresser HH EH R D R EH S ER
halloween HH AE L AH W IY N
handkerchief HH AE NG K ER CH AH F
handwriting HH AE N D R AY T IH NG
headphones HH EH D F OW N Z
historian HH IH S T AO R IY AH N
honeysuckle HH AH N IY S AH K AH L
horoscope HH AO R AH S K OW P
huckleberry HH AH K AH L B EH R IY
hypnotist HH IH P N AH T IH S T
illusion IH L UW ZH AH N
ingredient IH N G R IY D IY AH N T
instrument IH N S T R AH M AH N T
invitation IH N V AH T EY SH AH N
jellybean JH EH L IY B IY N
jumpsuit JH AH M P S UW T
knapsack N AE P S AE K
lawnmower L AO N M OW ER
literature L IH T ER AH CH ER
lumberjack L AH M B ER JH AE K
manicure M AE N AH K Y UH R
mannequin M AE N AH K AH N
manuscript M AE N Y AH S K R IH P T
margarine M AA R JH ER AH N
mascara M AE S K EH R AH
masquerade M AE S K ER EY D
masterpiece M AE S T ER P IY S
mathematics M AE TH AH M AE T IH K S
meatloaf M IY T L OW F
millionaire M IH L Y AH N EH R
mockingbird M AA K IH NG B ER D
moonlight M UW N L AY T
mouthwash M AW TH W AA SH
mythology M AH TH AA L AH JH IY
nightgown N AY T G AW N
olympics OW L IH M P IH K S
optician AA P T IH SH AH N
orchid AO R K AH D
paperback P EY P ER B AE K
paperclip P EY P ER K L IH P
paragraph P EH R AH G R AE F
pastrami P AH S T R AA M IY
percussion P ER K AH SH AH N
philosopher F AH L AA S AH F ER
pillowcase P IH L OW K EY S
pincushion P IH N K UH SH AH N
president P R EH Z AH D AH N T
protractor P R OW T R AE K T ER
questionnaire K W EH S CH AH N EH R
refrigerator R IH F R IH JH ER EY T ER
rollercoaster R OW L ER K OW S T ER
sandcastle S AE N D K AE S AH L
sandpaper S AE N D P EY P ER
saucepan S AO S P AE N
sauerkraut S AW ER K R AW T
scholarship S K AA L ER SH IH P
scientist S AY AH N T IH S T
screwdriver S K R UW D R AY V ER
secretary S EH K R AH T EH R IY
semicolon S EH M IY K OW L AH N
serenade S EH R AH N EY D
shoemaker SH UW M EY K ER
signature S IH G N AH CH ER
silhouette S IH L UW EH T
silverware S IH L V ER W EH R
snowman S N OW M AE N
sourdough S AW ER D OW
spearmint S P IH R M IH N T
stegosaurus S T EH G AH S AO R AH S
storybook S T AO R IY B UH K
sunglasses S AH N G L AE S IH Z
sunscreen S AH N S K R IY N
superhero S UW P ER HH IH R OW
surfboard S ER F B AO R D
suspenders S AH S P EH N D ER Z
tablespoon T EY B AH L S P UW N
television T EH L AH V IH ZH AH N
textbook T EH K S T B UH K
thanksgiving TH AE NG K S G IH V IH NG
thumbtack TH AH M T AE K
tiramisu T IH R AH M IY S UW
tortellini T AO R T AH L IY N IY
treadmill T R EH D M IH L
upholstery AH P OW L S T ER IY
vacation V EY K EY SH AH N
vocabulary V OW K AE B Y AH L EH R IY
washcloth W AA SH K L AO TH
wristwatch R IH S T W AA CH
yearbook Y IH R B UH K

;;; Other spellings of words above. Each has just that word's pronunciations, so none is ever chosen.

jalapeño HH AA L AH P EY N Y OW
theatre TH IY AH T ER
pyjamas P AH JH AA M AH Z
pyjamas(2) P AH JH AE M AH Z
moustache M AH S T AE SH
omelette AA M L AH T
yoghurt Y OW G ER T
catalogue K AE T AH L AO G
liquorice L IH K ER IH SH
jewellery JH UW AH L R IY
