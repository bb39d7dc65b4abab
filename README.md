# quadrat
A Stet package that chooses ecology survey plots by keyed hash rank within each stratum. The key is
revealed after the survey, so that anyone can audit the choice.
