# Our lesson
instructor: First instructor

## Welcome (10 min, essential)
- makes: data.csv

## A first topic (30 min)
- needs: data.csv
- teaches: an idea
> Replace these sections with your own.

## Try it yourself (15 min, exercise)
- needs: an idea
