@import "stet/look";
@import "./styles/frame.css";
@import "./styles/paving.css";
@import "./styles/garden.css";
@import "./styles/diagram.css";
@import "./styles/settings.css";
@import "./styles/results.css";
@import "./styles/sheet.css";

@palette { color: #a8482a; gray: warm }

:root {
  --font-size: 14px;
  --font-heading: "Iowan Old Style", "Palatino Linotype", Palatino, Georgia, serif;
  --pattern-cut: #f3cb5f;
  --border-cut: #c9953f;
  --shared: #8ccbd3;
  --sliver: #e5202e;
}

[data-colour="buff"] { --stone: #dcc49a }
[data-colour="terracotta"] { --stone: #c47a58 }
[data-colour="brindle"] { --stone: #997468 }
[data-colour="silver"] { --stone: #c3c5c4 }
[data-colour="charcoal"] { --stone: #505358; --joint: #c9bfa9 }
