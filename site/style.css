@import "stet/look";
@import "./styles/base.css";
@import "./styles/marquee.css";
@import "./styles/ring.css";
@import "./styles/card.css";
@import "./styles/cloud.css";
@import "./styles/nursery.css";
@import "./styles/bill.css";
@import "./styles/patrons.css";
@import "./styles/show.css";
@import "./styles/books.css";
@import "./styles/small-screens.css";
@import "./styles/forced-colors.css";

@palette { color: #b3261e; gray: warm }
