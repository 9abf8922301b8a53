Species,Growth form,Color,Grows on,Fruiting discs,Powdery patches,Tiny pegs,Underside,Edge hairs,When wet,K test,Notes
Explanation,"Crusty is like paint, and won't lift off. Leafy has flat lobes with a top and an underside. Shrubby stands up or hangs in strands. Scaly is a mat of tiny shingles.","The color of the upper surface when it's dry, in daylight. Judge the young edge, and leave out any discs.","What it was attached to. Bark is on a living tree. Wood is bare and dead, like a fence rail.","Little saucers or buttons on the surface (apothecia), 1 to 5 mm across. Give the color of the center, and skip this if you can't find any.","Under the lens, spots or edges that have burst into fine, floury grains (soredia). They rub off on a fingertip.","Under the lens, outgrowths like fingers or coral (isidia). Unlike powder, they have the same smooth skin as the rest.","Lift an edge with a fingernail and look near the middle. Choose hidden if it won't lift, or if it's round and has no underside.",Stiff hairs like eyelashes (cilia) that stick out from the rim. Don't count the rootlets that hold it down.,"Put a drop of water on it and wait a minute. Some turn a much brighter green, and some swell like jelly.","Touch the surface with a drop of 10% potassium hydroxide, and watch for a change of color. It's caustic, so skip this if you aren't equipped.",
Goblin's marmalade (invented),crusty,orange,rock,orange,no,no,hidden,no,no change,purple,Round patches on sunny walls.
Dragon's doormat (invented),leafy,orange|yellow,bark|rock,orange,no,no,pale,no,greener,purple,Broad rosettes below perches.
Phoenix dandruff (invented),leafy,orange,bark,,yes,no,pale,no,greener,purple,Narrow lobes with crumbling tips.
Wizard's eyebrow (invented),shrubby,gray|green,bark,,yes,no,hidden,yes,no change,yellow,Bristly tufts on high twigs.
Troll's porridge (invented),crusty,gray,rock,black,no,no,hidden,no,no change,yellow,Said to smell of oats. Its spores are twice as long as those of Ogre's oatmeal.
Ogre's oatmeal (invented),crusty,gray,rock,black,no,no,hidden,no,no change,yellow,Only a microscope tells it from Troll's porridge.
Gnome's ledger (invented),crusty,gray,bark,black,no,no,hidden,no,no change,no change,Its discs lie in tidy rows.
Moon biscuit (invented),crusty,gray,bark|wood,brown,no,no,hidden,no,no change,yellow,"Discs with thick, pale rims."
Ghost's flour (invented),crusty,gray|green,bark|rock,,yes,no,hidden,no,no change,,"All powder, in dry shade."
Pirate's atlas (invented),crusty,yellow,rock,black,no,no,hidden,no,no change,no change,Cracked into islands with black coasts.
Griffin's lettuce (invented),leafy,green,bark,brown,yes,no,black,no,greener,no change,Wrinkled lobes as wide as a thumb.
Banshee's ruff (invented),leafy,gray,bark,,yes,no,black,yes,no change,yellow,Wavy edges that lift off the trunk.
Sphinx's doily (invented),leafy,gray,bark|rock,brown,no,yes,black,no,no change,red,A net of white ridges on each lobe.
False sphinx's doily (invented),leafy,gray,bark|wood,brown,yes,no,black,no,no change,red,Its ridges break into powder.
Elf's eyelash (invented),leafy,gray,bark|rock,black,yes,no,pale,yes,no change,yellow,Lobes no wider than a pencil line.
Kraken jelly (invented),leafy,brown,rock|soil,red|brown,no,yes,,no,like jelly,no change,"Brittle when dry, and rubbery after rain."
Centaur's saddle (invented),leafy,brown|gray,soil,brown,no,no,pale,no,greener,,Felted lobes among mosses.
Giant's toast (invented),leafy,brown,rock,black,no,,black,no,greener,no change,Fixed to its boulder at one point.
Imp's trumpet (invented),shrubby,green,soil|wood,red,yes,no,hidden,no,no change,no change,Hollow stalks that flare at the top.
Unicorn's thicket (invented),shrubby,gray,soil,,no,no,hidden,no,no change,yellow,Springy cushions of forked branches.
Mermaid's wig (invented),shrubby,yellow|green,rock,,no,,hidden,no,,,Long strands on sea cliffs. Seldom collected.
Wyvern's shingles (invented),scaly,green|brown,wood,black,yes,no,pale,no,greener,no change,Overlapping scales on charred stumps.
Basilisk's cobbles (invented),scaly,orange|brown,soil,black,no,no,pale,no,no change,,White-rimmed scales on dry ground.
Yeti's thumbprint (invented),crusty|scaly,gray,rock,,,yes,,no,,red,Known from a single mountain.
