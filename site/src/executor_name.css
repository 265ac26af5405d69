/* Each is a box of its own, so that a right-to-left mark in a name can't reverse the address. */
bdi, b { display: inline-block }
b { color: var(--foreground); font-weight: 500 }
