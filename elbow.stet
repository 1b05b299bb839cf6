// Keeps right-angled connectors tidy while people drag their segments and the boxes that they join.

pub module

import ./ends
import ./geometry

pub type Length = geometry.Length

pub type Position = geometry.Position

pub type Axis = geometry.Axis

pub type Coordinate = geometry.Coordinate

pub type Attachment = ends.Attachment
pub type End = ends.End
pub type Point = geometry.Point
pub type Rect = geometry.Rect
pub type Share = geometry.Share
pub type Side = geometry.Side
