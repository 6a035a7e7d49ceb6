@import "stet/look";

@palette { color: #3fb8b4; gray: cool }

:root {
  --deep: #0a1626;
  --ivory: #f3ead8;
  --gold: #e9c46a;
  background: var(--deep);
}
.page, main { height: 100dvh }
