# The Unix Shell for Field Biologists
instructor: Maya

## Welcome and setup (15 min, essential)
- teaches: the prompt
- makes: survey/
> Check that everyone has a terminal open and has unzipped the bird survey.

## Finding your way around (25 min)
- needs: the prompt, survey/
- teaches: paths, ls, cd
> Draw the folder tree on the board before anyone types.

## Treasure hunt (15 min, exercise)
- needs: paths, cd
> A feather is hidden five folders deep. The first pair to find it wins.

## Making and moving files (25 min)
- needs: paths
- teaches: nano, mv
> Say it twice: the shell has no trash can.

## Wildcards (15 min)
- needs: ls
- teaches: wildcards
> Have the room predict each match before pressing Enter.

## Pipes and filters (30 min)
- needs: wildcards, survey/
- teaches: pipes, sort
- makes: counts.txt
> Act out a pipeline with three volunteers and a stack of cards.

## The busiest site (15 min, exercise)
- needs: pipes, sort, counts.txt
> Which site had the most sightings? One line is enough.

## Loops (30 min)
- needs: wildcards
- teaches: loops, variables
> Put echo in front of every loop first, as a dry run.

## Rename 200 recordings (20 min, exercise)
- needs: loops, mv
> Add the site's code to the name of every recording.

## Shell scripts (30 min)
- needs: nano, loops, pipes
- teaches: scripts
- makes: tally.sh
> Save the loop that they've just typed, and run it again.

## Tally the whole survey (25 min, exercise)
- needs: scripts, tally.sh
> Run the script on all ten years of data.

## Wrap-up (10 min, essential)
> One thing that went well, and one to improve, on sticky notes.
