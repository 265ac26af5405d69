/* A kinship ends with the parent's name, which a single line would cut off. */
select { height: auto; padding-block: 0.25rem; white-space: normal }
