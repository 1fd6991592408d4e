// The first screen.
import ./layout { Heading, Shell }

view OverviewScreen() at "/" in Shell {
  <Heading title="Overview" detail="Start by adding the sea areas."/>
}
