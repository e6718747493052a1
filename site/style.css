@import "stet/look";

@palette { color: #d52b1e; gray: cool; buttons: ink }

:root {
  --snow: light-dark(#fbfdff, #16202f);
  --grid: light-dark(#e6eef7, #1f2c3f);
  --grid-major: light-dark(#c9d8e9, #33455f);
  --station: light-dark(#24344d, #2b3b55);
  --net: #f97316;
  --post: light-dark(#1f2937, #e5e7eb);
}

.sign-a { --sign: light-dark(#1d6fe0, #3b82f6) }
.sign-b { --sign: light-dark(#c2258c, #db3fa3) }
.sign-c { --sign: light-dark(#0b8578, #12a090) }
.sign-d { --sign: light-dark(#7240d8, #8f68ee) }
.sign-e { --sign: light-dark(#a16207, #bd7d12) }
.sign-f { --sign: light-dark(#4d7c0f, #5f9618) }

.plan { display: block; width: 100%; user-select: none }
