# kupu

Shows where a word occurs in a collection of dated texts, and how widely it's used.
