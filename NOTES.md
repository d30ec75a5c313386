# Notes

## Open questions
- **Do walls shield?** The spec gives a fraction only to shields. So a wall stops people and not radiation, which can only overstate a dose.
- **Who installs a shield?** The spec doesn't say. One extra member of the crew, the fitter, installs and removes them all.
- **What is a shield compared with, when there are several?** With the same plan less that one shield. So two shields that do the same job may both be turned down until one is deleted.

## Rules that must always hold
1. A shield helps me only where it lies between the source and me, and there it passes the fraction that I stated.
2. Adding a shield never raises the dose rate anywhere.
3. My total is exactly the sum of the steps listed for me, and the crew's is the sum of everyone's.
4. A shield is recommended only if the crew's dose falls once its installation and removal are counted.
5. Every stop and every walk on my route is counted, and I'm never sent through a wall or a pipe.
6. I don't lose a plan: a change that's refused changes nothing, and a file that can't be read is left alone.
