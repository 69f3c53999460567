# Notes

## Open questions
- **What are the forum's rules and penalties?** SPEC.md gives none, so the program has its own:
  each rule is worth some points for some days, and the points decide the penalty.
- **Can a later penalty disappear altogether?** A strike that stands always earns at least a
  warning. So after an appeal a later suspension can shrink or disappear, but its warning stays.
- **Should a dismissed post be judged again if it's reported again, or edited?** Today a post is
  judged once, on the text that the forum first sent.

## Rules that must always hold
1. However many people report my post, it earns me at most one strike.
2. Nobody hears an appeal against their own decision, and nobody rules on their own post.
3. After I win an appeal, my standing is exactly what it would have been without that strike.
4. Winning an appeal never makes any of my penalties harsher.
5. A strike that has expired never counts toward a new penalty.
6. What I confirm is what I was shown in the preview, and a preview alone changes nothing.
7. A decision that the server has confirmed is never lost, rewritten or half applied.
