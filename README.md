# overcommit
A Stet package that learns what fraction of promises get claimed, and decides how many more to make.
