import ./layout { Shell }

view BoardScreen() at "/" in Shell { <h1>"In force now"</h1> }
