# Forum moderation and appeals

A TCP console where moderators judge reported posts and hear appeals.
