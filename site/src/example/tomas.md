# The Unix Shell for Field Biologists
instructor: Tomás

## Welcome and setup (15 min, essential)
- teaches: the prompt
- makes: survey/
> Check that everyone has a terminal open and has unzipped the bird survey.

## Navigating the file system (20 min)
- needs: the prompt, survey/
- teaches: paths, ls, cd, tab completion
> Keep it brisk, and get to the real data within half an hour.

## Searching with grep (25 min)
- needs: paths, survey/
- teaches: grep
> Start from a question: where were barn owls seen?

## Spot the owls (15 min, exercise)
- needs: grep, tab completion
- makes: owls.txt
> Collect every owl sighting in one file.

## Building pipelines (35 min)
- needs: grep
- teaches: pipes, sort
> Grow one pipeline a stage at a time, and look at each result.

## The busiest site for owls (20 min, exercise)
- needs: pipes, sort, owls.txt
> Rank the sites by their owls, and compare with a neighbor.

## Making and moving files (25 min)
- needs: paths
- teaches: nano, mv
> Say it twice: the shell has no trash can.

## Writing scripts (25 min)
- needs: nano, pipes
- teaches: scripts, variables
- makes: report.sh
> Turn the owl pipeline into a script that takes any species.

## Loops inside scripts (25 min)
- needs: scripts, variables
- teaches: loops, wildcards
> They've run the script three times by hand, so they want a loop.

## Finding files (20 min)
- needs: wildcards
- teaches: find
> Track down the recordings that were filed in the wrong year.

## A report for each species (25 min, exercise)
- needs: loops, report.sh
> Write one report for every species in the survey.

## Wrap-up (10 min, essential)
> One thing that went well, and one to improve, on sticky notes.
