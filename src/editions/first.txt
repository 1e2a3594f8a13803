abet able ably abut aces ache achy acid acme acne acre acts adds aeon afar aged ages agog ahem ahoy
aide aids ails aims airs airy ajar akin alas ales ally alms aloe also alto alum amen amid ammo amok
amps anew anon ante ants aped apes apex apps aqua arch arcs area aria arid arks arms army arts arty
ashy asks asps atom atop aunt aura auto avid avow away awed awes awls awry axed axes axis axle axon
ayes
babe baby back bade bags bail bait bake bald bale balk ball balm band bane bang bank bans barb bard
bare bark barn bars base bash bask bass bath bats bawl bays bead beak beam bean bear beat beau beck
beds beef been beep beer bees beet begs bell belt bend bent berg best beta bets bevy bias bibs bide
bids bier bike bile bilk bill bind bins bird bite bits blab bled blew blip blob bloc blog blot blow
blue blur boar boas boat bobs bode body bogs boil bold boll bolt bomb bond bone bong bony book boom
boon boor boos boot bore born boss both bots bout bowl bows boxy boys brag bran bras brat bray bred
brew brie brig brim brow buck buds buff bugs bulb bulk bull bump bums bung bunk buns bunt buoy burn
burp burr bury bush busk bust busy butt buys buzz byte
cabs cads cafe cage cake calf call calm came camp cams cane cans cape caps card care carp cars cart
case cash cask cast cats cave caws cede cell cent chap char chat chef chew chic chin chip chop chow
chug chum cite city clad clam clan clap claw clay clef clip clod clog clop clot club clue coal coat
coax cobs coda code cods cogs coil coin coke cola cold colt coma comb come cone conk cons cook cool
coop coos cope cops copy cord core cork corn cost cosy cots coup cove cowl cows cozy crab crag cram
crew crib croc crop crow crux cube cubs cued cues cuff cull cult cups curb curd cure curl curs curt
cusp cuss cute cuts cyan cyst czar
dabs dads daft dais dale dame damp dams dank dare dark darn dart dash data date daub dawn days daze
dead deaf deal dean dear debt deck deed deem deep deer deft defy deli dell demo dens dent deny desk
dewy dial dice died dies diet digs dill dime dims dine ding dins dint dips dire dirt disc dish disk
diva dive dock dodo doer does doff dogs dole doll dolt dome done dons doom door dope dork dorm dose
dote doth dots dour dove down doze dozy drab drag dram drat draw dray drew drip drop drug drum dual
dubs duck duct dude duds duel dues duet duke dull duly dumb dump dune dung dunk duos dupe dusk dust
duty dyed dyer dyes
each earl earn ears ease east easy eats ebbs echo eddy edge edgy edit eels eggs egos eked ekes elks
elms else emir emit emus ends envy eons epic eras ergo errs espy etch euro even ever eves evil ewer
ewes exam exit expo eyed eyes
face fact fade fads fail fair fake fall fame fang fans fare farm fast fate fats faun faux fawn faze
fear feat feed feel fees feet fell felt fend fens fern feta fete feud fiat fibs fief fife figs file
fill film find fine fins fire firm firs fish fist fits five fizz flab flag flak flan flap flat flaw
flax flay flea fled flee flew flex flip flit floe flog flop flow flub flue flux foal foam foes fogs
foil fold folk fond font food fool foot fora ford fore fork form fort foul four fowl foxy fray free
fret frog from fuel full fume fund funk furl furs fury fuse fuss fuzz
gaff gags gain gait gala gale gall gals game gang gaol gape gaps garb gash gasp gate gave gawk gaze
gear geek gels gems gene gent germ gets gift gigs gild gill gilt gins gird girl gist give glad glee
glen glib glob glow glue glum glut gnat gnaw gnus goad goal goat gobs gods goes gold golf gone gong
good goof goon goop gore gory gosh goth gout gown grab grad gram gray grew grey grid grim grin grip
grit grog grow grub gulf gull gulp gums gunk guns guru gush gust guts guys gyms
hack hags hail hair hake hale half hall halo halt hams hand hang hank hard hare hark harm harp hart
hash hasp hate hath hats haul have hawk haze hazy head heal heap hear heat heck heed heel heft heir
held hell helm help hemp hems hens herb herd here hero hers hewn hews hide high hike hill hilt hind
hint hips hire hiss hits hive hoax hobo hobs hock hoed hoes hogs hold hole holy home hone honk hood
hoof hook hoop hoot hope hops horn hose host hour hove howl hubs hued hues huff huge hugs hula hulk
hull hump hums hung hunk hunt hurl hurt hush husk huts hymn hype
ibex ibis iced ices icky icon idea ides idle idly idol iffy ills imam imps inch info inks inky inns
into ions iota iris irks iron isle itch item
jabs jack jade jags jail jamb jams jape jars java jaws jays jazz jeep jeer jell jerk jest jets jibe
jibs jigs jilt jink jinx jive jobs jock jogs join joke jolt jots jowl joys judo jugs jump junk jury
just jute juts
kale keel keen keep kegs kelp kept kerb keys kick kids kill kiln kilo kilt kind king kink kiss kite
kith kits kiwi knee knew knit knob knot know kohl
labs lace lack lacy lads lady lags laid lain lair lake lama lamb lame lamp land lane lank laps lard
lark lash lass last late lath laud lava lawn laws lays laze lazy lead leaf leak lean leap leek leer
lees left legs lend lens lent less lest lets levy lewd liar lice lick lids lied lien lies lieu life
lift like lilt lily limb lime limo limp line link lint lion lips lisp list live load loaf loam loan
lobe lobs loch loci lock lode loft logo logs loin loll lone long look loom loon loop loot lope lops
lord lore lose loss lost lots loud lout love lows luau luck luge lugs lull lump lung lure lurk lush
lust lute lynx lyre
mace made mage magi maid mail maim main make male mall malt mama mane many maps mare mark mars mart
mash mask mass mast mate math mats maul maws mayo maze mead meal mean meat meek meet meld melt meme
memo mend menu meow mere mesa mesh mess mete mews mica mice mien mike mild mile milk mill mime mind
mine mini mink mint minx mire miss mist mite mitt moan moat mobs mock mode mods mold mole molt moms
monk mono mood moon moor moos moot mope mops more morn moss most mote moth move mown mows much muck
muff mugs mule mull mums murk muse mush musk muss must mute mutt myth
nabs nags nail name nape naps nave navy nays neap near neat neck need neon nerd nest nets news newt
next nibs nice nick nigh nine nips nits node nods noel none nook noon nope norm nose nosh nosy note
noun nova nubs nude nuke null numb nuns nuts
oafs oaks oars oath oats obey oboe odds odes odor ogle ogre oils oily oink okay okra omen omit once
ones only onto onus onyx oops ooze oozy opal open opts opus oral orbs orca orcs ores ouch ours oust
outs oval oven over ovum owed owes owls owns oxen
pace pack pact pads page paid pail pain pair pale pall palm pals pane pang pans pant papa pare park
pars part pass past pate path pats pave pawn paws pays peak peal pear peas peat peck peek peel peep
peer pegs pelt pens pent peon perk perm pert peso pest pets pews phew pick pied pier pies pigs pike
pile pill pine ping pink pins pint pipe pips pita pith pits pity plan play plea pled plod plop plot
plow ploy plug plum plus pock pods poem poet poke poky pole poll polo pomp pond pony pooh pool poor
pope pops pore pork port pose posh post posy pots pour pout pram pray prep prey prim prod prom prop
pros prow pubs puce puck puff pugs pull pulp puma pump punk puns punt puny pupa pups pure purl purr
push puts putt pyre
quad quay quid quip quit quiz
race rack racy raft rage rags raid rail rain rake ramp rams rang rank rant raps rapt rare rash rasp
rate rats rave rays raze read real ream reap rear redo reds reed reef reek reel refs rein rely rend
rent rest revs ribs rice rich rick ride rids rife riff rift rigs rile rill rime rims rind ring rink
riot ripe rips rise risk rite road roam roan roar robe robs rock rode rods roes roil role roll romp
rood roof rook room root rope rose rosy rota rote rots rout rove rows rube rubs ruby ruck rude rued
rues ruff rugs ruin rule rump rums rune rung runs runt ruse rush rusk rust ruts
sack sacs safe saga sage sago sags said sail sake sale salt same sand sane sang sank saps sari sash
sass sate save sawn saws says scab scam scan scar scat scud scum seal seam sear seas seat sect seed
seek seem seen seep seer sees self sell semi send sent sere serf sets sewn sews shah sham shed shim
shin ship shod shoe shoo shop shot show shun shut sick side sift sigh sign silk sill silo silt sine
sing sink sins sips sire sirs site sits size skew skid skim skin skip skis skit slab slag slam slap
slat slaw slay sled slew slid slim slip slit slob sloe slog slop slot slow slug slum slur smog smug
snag snap snip snit snob snot snow snub snug soak soap soar sobs sock soda sods sofa soft soil sold
sole solo some song sons soon soot sops sore sort sots soul soup sour sown sows soya spam span spar
spas spat spay spec sped spew spin spit spot spry spud spun spur stab stag star stay stem step stew
stir stop stow stub stud stun stye subs such suck suds sued sues suet suit sulk sumo sump sums sung
sunk suns sups sure surf swab swag swam swan swap swat sway swig swim swum sync
tabs tack taco tact tags tail take talc tale talk tall tame tamp tang tank tans tape taps tare tarn
taro tarp tars tart task taut taxi teak teal team tear teas teat tech teed teem teen tees tell temp
tend tens tent term tern test text than that thaw thee them then they thin this thou thud thug thus
tick tics tide tidy tied tier ties tiff tile till tilt time tine tins tint tiny tips tire toad toed
toes tofu toga togs toil told toll tomb tome tone tong tons took tool toot tops tore torn tort toss
tote tots tour tout town tows toys tram trap tray tree trek trim trio trip trod trot true tsar tuba
tube tubs tuck tuft tugs tuna tune turf turn tusk tutu twee twig twin twit twos tyke type typo tyre
ugly undo unit unto upon urge urns used user uses
vain vale vamp vane vans vary vase vast vats veal veer veil vein vend vent verb very vest veto vets
vial vibe vice vied vies view vile vine viol visa vise void vole volt vote vows
wade wads waft wage wags waif wail wait wake walk wall wand wane want ward ware warm warn warp wars
wart wary wash wasp watt wave wavy waxy ways weak weal wean wear webs weds weed week weep weft weir
weld well welt wend went wept were west wets wham what when whet whew whey whim whip whir whiz whoa
whom wick wide wife wigs wild wile will wilt wily wimp wind wine wing wink wins wipe wire wiry wise
wish wisp with wits woad woes woke woks wolf womb wont wood woof wool woos word wore work worm worn
wove wows wrap wren writ
yaks yams yank yaps yard yarn yawl yawn yaws yeah year yell yelp yeti yews yips yoga yogi yoke yolk
yore your yowl yuck yule yurt
zany zaps zeal zero zest zeta zinc zing zips zone zoom zoos
